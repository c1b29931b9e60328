import shading { vec2 }

const west = 0
const middle = 1
const east = 2

// Three cabins in a row, with a team of six at each of the homes.
data Line { network: Network, service: Service, routes: Routes }

fn Line.new(homes: [CabinId]) -> Line {
  var network = Network(), service = Service()
  for x in [40, 70, 100] { _ = network.add_cabin(vec2(F32(x), 48), "Cabin") }
  _ = network.add_trail(west, [], middle)
  _ = network.add_trail(middle, [], east)
  for home in homes { expect service.form_team(home, 6) }
  routes = Routes(network, service.teams, [west, middle, east])
  Line { network, service, routes }
}

fn Line.tick(edit self) -> List<Sled> {
  send_teams(edit @service, @network, @routes)
  @service.tick()
  _ = arrange_swaps(edit @service)
  @service.deliver()
}

fn Line.next_delivery(edit self) -> Sled? {
  for _ in 0..10_000 {
    if @tick().first() is some(sled) { return sled }
  }

  none
}

test "with fresh dogs at each cabin, a sled never stands still" {
  var line = Line([west, middle])
  line.service.post(west, east, 4)
  sled = line.next_delivery() else panic("it never came")
  expect sled.ticks_hauled == line.service.now
  expect sled.brought_by == line.service.teams[1].id
}

test "a team with no load to wait for runs back light" {
  var line = Line([west])
  line.service.post(west, middle, 4)
  expect line.next_delivery() is not none
  for _ in 0..team.breather + short_wait { _ = line.tick() }
  expect line.service.teams[0].duty is :away(_)
  _ = line.tick()
  expect line.service.teams[0].duty is :homebound(_) and line.service.teams[0].load is none
}

test "a team waits for a load that's coming, and takes it ahead of the cabin's own team" {
  var line = Line([west, middle, east])
  line.service.post(west, middle, 4)
  for _ in 0..team.breather + short_wait + 100 { _ = line.tick() }
  line.service.post(east, west, 4)
  expect line.next_delivery()?.to == middle

  sled = line.next_delivery() else panic("it never came")
  expect sled.to == west and sled.brought_by == line.service.teams[0].id
  expect line.service.teams[1].idle_for == line.service.now
}

// The first team has taken a sled to the middle cabin, and has just finished its breather there.
fn rested_visitor(homes: [CabinId]) -> Line {
  var line = Line(homes)
  line.service.post(west, middle, 4)
  expect line.next_delivery() is not none
  for _ in 0..team.breather { _ = line.tick() }
  line
}

test "a team gives up on a load that's still on the trail after ten seconds" {
  var line = rested_visitor([west, east])
  for _ in 0..80 { _ = line.tick() }
  line.service.post(east, west, 6)
  for _ in 80..600 { _ = line.tick() }
  expect line.service.teams[0].duty is :away(_)
  _ = line.tick()
  expect line.service.teams[0].duty is :homebound(_) and line.service.teams[1].load is not none
}

test "a team doesn't wait for a load when there's work for it at home" {
  var line = rested_visitor([west])
  line.service.post(west, middle, 4)
  _ = line.tick()
  expect line.service.teams[0].duty is :homebound(_)
}

test "sleds that cross are swapped, and both arrive" {
  var line = Line([west, middle])
  line.service.post(west, middle, 2)
  line.service.post(middle, west, 5)
  for _ in 0..1000 { _ = line.tick() }
  expect line.service.swaps == 1 and line.service.delivered == 7
  expect line.service.teams.all(team => team.duty is :home)
}

test "a sled at a cabin with no dogs is fetched from the next one" {
  var line = Line([west, east])
  line.service.post(west, east, 4)
  expect line.next_delivery()?.brought_by == line.service.teams[1].id
}

test "one team can't take a sled through a cabin by itself" {
  var line = Line([middle])
  line.service.post(west, east, 4)
  expect line.next_delivery() is none
  expect line.service.waiting.map(sled => sled.at) == [middle]
}

test "two teams that go to fetch each other's sleds don't turn each other back" {
  var line = Line([west, middle])
  leg = line.network.leg(3, west)
  expect line.service.send_light(0, leg) and line.service.send_light(1, line.network.leg(3, middle))
  for _ in 0..team.light_ticks(leg.miles) { _ = line.tick() }
  expect line.service.teams.all(team => team.duty is :away(_))
}

test "two sleds for the same trail leave one behind the other, in the order that they came" {
  var line = Line([west, west])
  line.service.post(west, middle, 1)
  line.service.post(west, middle, 2)
  for _ in 0..headway { _ = line.tick() }
  expect line.service.waiting.map(sled => sled.bags) == [2]
  _ = line.tick()
  expect line.service.waiting.is_empty()
}
