import shading { vec2 }
import ../rules/team { Dogs }

const west = 0
const middle = 1
const east = 2

// Three cabins in a row, with a team of six at each of the homes.
data Line { network: Network, service: Service, routes: Routes }

fn Line.new(homes: [CabinId]) -> Line {
  var network = Network(), service = Service()
  for x in [40, 70, 100] { _ = network.add_cabin(vec2(F32(x), 48), "Cabin") }
  _ = network.add_trail(west, [], middle)
  _ = network.add_trail(middle, [], east)
  for home in homes { expect service.form_team(home, 6) }
  routes = Routes(network, service.teams, [west, middle, east])
  Line { network, service, routes }
}

fn Line.tick(edit self) -> List<Sled> {
  send_teams(edit @service, @network, @routes)
  @service.tick()
  _ = arrange_swaps(edit @service, @routes)
  @service.deliver()
}

fn Line.next_delivery(edit self) -> Sled? {
  for _ in 0..10_000 {
    if @tick().first() is some(sled) { return sled }
  }

  none
}

test "with fresh dogs at each cabin, a sled never stands still" {
  var line = Line([west, middle])
  line.service.post(west, east, 4)
  sled = line.next_delivery() else panic("it never came")
  expect sled.ticks_hauled == line.service.now
  expect sled.brought_by == line.service.teams[1].id
}

test "a team with no load to wait for runs back light" {
  var line = Line([west])
  line.service.post(west, middle, 4)
  expect line.next_delivery() is not none
  for _ in 0..team.breather + short_wait { _ = line.tick() }
  expect line.service.teams[0].duty is :away(_)
  _ = line.tick()
  expect line.service.teams[0].duty is :homebound(_) and line.service.teams[0].load is none
}

test "a team waits for a load that's coming, and takes it ahead of the cabin's own team" {
  var line = Line([west, middle, east])
  line.service.post(west, middle, 4)
  for _ in 0..team.breather + short_wait + 100 { _ = line.tick() }
  line.service.post(east, west, 4)
  expect line.next_delivery()?.to == middle

  sled = line.next_delivery() else panic("it never came")
  expect sled.to == west and sled.brought_by == line.service.teams[0].id
  expect line.service.teams[1].idle_for == line.service.now
}

// The first team has taken a sled to the middle cabin, and has just finished its breather there.
fn rested_visitor(homes: [CabinId]) -> Line {
  var line = Line(homes)
  line.service.post(west, middle, 4)
  expect line.next_delivery() is not none
  for _ in 0..team.breather { _ = line.tick() }
  line
}

test "a team gives up on a load that's still on the trail after ten seconds" {
  var line = rested_visitor([west, east])
  for _ in 0..80 { _ = line.tick() }
  line.service.post(east, west, 6)
  for _ in 80..600 { _ = line.tick() }
  expect line.service.teams[0].duty is :away(_)
  _ = line.tick()
  expect line.service.teams[0].duty is :homebound(_) and line.service.teams[1].load is not none
}

test "a team doesn't wait for a load when there's work for it at home" {
  var line = rested_visitor([west])
  line.service.post(west, middle, 4)
  _ = line.tick()
  expect line.service.teams[0].duty is :homebound(_)
}

test "sleds that cross are swapped, and both arrive" {
  var line = Line([west, middle])
  line.service.post(west, middle, 2)
  line.service.post(middle, west, 5)
  for _ in 0..1000 { _ = line.tick() }
  expect line.service.swaps == 1 and line.service.delivered == 7
  expect line.service.teams.all(team => team.duty is :home)
}

test "a sled at a cabin with no dogs is fetched from the next one" {
  var line = Line([west, east])
  line.service.post(west, east, 4)
  expect line.next_delivery()?.brought_by == line.service.teams[1].id
}

test "one team can't take a sled through a cabin by itself" {
  var line = Line([middle])
  line.service.post(west, east, 4)
  expect line.next_delivery() is none
  expect line.service.waiting.map(sled => sled.at) == [middle]
}

test "two teams that go to fetch each other's sleds don't turn each other back" {
  var line = Line([west, middle])
  leg = line.network.leg(3, west)
  expect line.service.send_light(0, leg) and line.service.send_light(1, line.network.leg(3, middle))
  for _ in 0..team.light_ticks(leg.miles) { _ = line.tick() }
  expect line.service.teams.all(team => team.duty is :away(_))
}

test "two sleds for the same trail leave one behind the other, in the order that they came" {
  var line = Line([west, west])
  line.service.post(west, middle, 1)
  line.service.post(west, middle, 2)
  for _ in 0..headway { _ = line.tick() }
  expect line.service.waiting.map(sled => sled.bags) == [2]
  _ = line.tick()
  expect line.service.waiting.is_empty()
}

// ## Serum

fn Line.pass(edit self, ticks: Int) {
  for _ in 0..ticks { _ = @tick() }
}

fn Line.add_teams(edit self, home: CabinId, sizes: [Dogs]) {
  for dogs in sizes { expect @service.form_team(home, dogs) }
}

// The position of the team that has the serum.
fn Line.carrier(self) -> Size? { @service.teams.find_where(team => team.has_serum()) }

test "serum goes ahead of a sled that has stood for 30 seconds, once the team has had its sleep" {
  var line = Line([west, middle])
  to_east = line.network.leg(4, middle)
  light_run = team.light_ticks(to_east.miles)
  serum_run = team.run_ticks(line.network.trail(3).miles, 6, 6)

  // The middle cabin's team is sent on a round, and kept away so that it sleeps when it's wanted.
  expect line.service.send_light(1, to_east)
  line.service.post(middle, east, 2)
  sleep = (2 * light_run - team.breather) / 2
  end = 30 * 60
  for now in 0..end {
    if now == end + 300 - sleep - light_run { expect line.service.send_light(1, to_east) }
    if now == end - serum_run {
      expect line.service.post_serum(west, east)
      expect line.service.send(0, line.network.leg(3, west), 1)
    }

    line.service.tick()
  }

  expect line.service.waiting.map(sled => (sled.at, line.service.now - sled.arrived_at))
    == [(middle, 30 * 60), (middle, 0)]
  expect line.service.teams[1].duty is :home and line.service.teams[1].rest_left == 5 * 60
  line.pass(5 * 60)
  expect line.carrier() is none
  line.pass(1)
  expect line.carrier() == 1 and line.service.waiting.map(sled => sled.bags) == [2]
}

test "serum leaves right behind another team, and other mail waits for a gap behind serum" {
  var line = Line([west, west, west])
  line.service.post(west, middle, 1)
  line.service.post(west, middle, 2)
  line.pass(10)
  expect line.service.post_serum(west, east)
  line.pass(1)
  expect line.carrier() == 1
  line.pass(headway - 1)
  expect line.service.waiting.size == 1
  line.pass(1)
  expect line.service.waiting.is_empty()
}

test "serum gets the largest team, ahead of a visitor, and on a tie gets the visitor" {
  (dogs, wanted): (Dogs, Size) = each((8, 2), (6, 0))
  var line = rested_visitor([west, middle])
  line.add_teams(middle, [dogs])
  expect line.service.post_serum(middle, west)
  line.pass(1)
  expect line.carrier() == wanted
}

test "serum at a cabin with no dogs is fetched by the next one's largest team, and by no other" {
  var line = Line([])
  line.add_teams(middle, [6, 8, 4, 8])
  expect line.service.post_serum(west, middle)
  line.pass(team.light_ticks(line.network.trail(3).miles) + team.breather + 1)
  expect line.service.teams.map(team => team.duty is :home) == [true, false, true, true]
  expect line.carrier() == 1
}

test "serum doesn't wait for a visitor that will be too weak to take it" {
  var line = Line([])
  far = line.network.add_cabin(vec2(40, 98), "Far")
  trail = line.network.add_trail(west, [], far)
  line.add_teams(far, [4])
  line.routes = Routes(line.network, line.service.teams, [west, far])
  expect not is_within_reach(line.network.trail(trail).miles, 4, 6)
  line.service.post(far, west, 1)
  line.pass(10)
  expect line.service.teams[0].load is not none

  line.add_teams(far, [8])
  expect line.service.post_serum(west, far)
  line.pass(1)
  expect line.service.teams[1].duty is :outbound(_)
}

test "a team that's fetching serum isn't turned back, as one that's fetching other mail is" {
  is_serum = each(true, false)
  var line = Line([west, middle])

  // The west cabin's team is out with a sled, and the other is on its way there.
  line.service.post(west, middle, 1)
  expect line.service.send(0, line.network.leg(3, west), 0)
  expect line.service.send_light(1, line.network.leg(3, middle))
  if is_serum {
    expect line.service.post_serum(west, east)
  } else {
    line.service.post(west, east, 6)
  }

  line.pass(team.light_ticks(line.network.trail(3).miles) + team.breather + 1)
  expect line.service.swaps == (if is_serum { 0 } else { 1 })
  expect line.service.teams[1].has_serum() == is_serum
}

// ## Holds

fn Line.holds(self) -> List<Bool> { @service.teams.map(team => team.is_held) }

test "a free team of 8 takes the serum ahead of a held team of 6, which stays held" {
  var line = Line([west])
  line.add_teams(west, [8])
  line.service.set_held(0, true)
  expect line.service.post_serum(west, east)
  line.pass(1)
  expect line.carrier() == 1 and line.holds() == [true, false]
}

test "of two teams of 6 the held one takes the serum, though the other has been idle longer" {
  is_held = each(true, false)
  var line = Line([west])
  line.pass(100)
  line.add_teams(west, [6])
  line.service.set_held(1, is_held)
  expect line.service.post_serum(west, east)
  line.pass(1)
  expect line.carrier() == (if is_held { 1 } else { 0 }) and line.holds() == [false, false]
}

test "a held team goes to fetch serum, and is held until it takes it" {
  var line = Line([middle, middle])
  line.service.set_held(1, true)
  expect line.service.post_serum(west, east)
  line.pass(team.light_ticks(line.network.trail(3).miles) + team.breather)
  expect line.service.teams[1].duty is :away(_) and line.holds() == [false, true]
  line.pass(1)
  expect line.carrier() == 1 and line.holds() == [false, false]
}

test "other mail is fetched as if held teams weren't there, and waits if there are no others" {
  var line = Line([west, middle, middle])
  for k in 0..3 { line.service.set_held(k, true) }
  line.service.post(west, middle, 4)
  expect line.next_delivery() is none
  expect line.service.teams.all(team => team.idle_for == line.service.now)

  line.service.set_held(2, false)
  expect line.next_delivery()?.brought_by == line.service.teams[2].id
}
