// The whole service's dogs and mail. Other modules can only change a Service through these methods,
// so its books balance whatever the player and the dispatcher do.
import json { Json }
import ./sled { Bags, CabinId, Sled, is_same_mail, most_bags }
import ./team { Dogs, Leg, Team }

pub const first_dogs = 120
pub const most_dogs = 480
pub const bags_per_new_dog = 2

const lead_dogs: [Str; _] = [
  "Togo", "Nanook", "Sable", "Kobuk", "Juno", "Flint", "Willow", "Blackie", "Sitka", "Pepper",
  "Aspen", "Bruno", "Misty", "Yukon", "Scout", "Freya", "Ranger", "Tundra", "Smoky", "Dot", "Koda",
  "Birch", "Echo",
]

// `posted` and `delivered` count bags. `waiting` has the sleds that stand at cabins.
pub type Service {
  pub readonly now: Int = 0,
  pub readonly teams: List<Team> = [],
  pub readonly spare_dogs: Size = first_dogs,
  pub readonly waiting: List<Sled> = [],
  pub readonly posted: Int = 0,
  pub readonly delivered: Size = 0,
  pub readonly swaps: Int = 0,
  next_id: Int = 0,
}
  // Every dog is in a team or is spare.
  claim @spare_dogs + @teams.sum(team => team.dogs) == dogs_owned(@delivered)
  // Every bag that was posted is at a cabin, is on the trail, or has been delivered.
  claim @posted == @waiting.sum(sled => sled.bags) + @teams.sum(team => team.bags()) + @delivered
  // No two teams have the same id, and no sled is in two places.
  claim every team in @teams { team.id < @next_id }
  // allow(slow-guard): the dogs make no more than 120 teams
  claim every later in 0..@teams.size {
    every earlier in 0..later { @teams[earlier].id < @teams[later].id }
  }

  // allow(slow-guard): a browser keeps only a few megabytes
  claim every sled in @waiting {
    sled.id < @next_id and sleds_numbered(sled.id, @waiting, @teams) <= 1
  }
  // allow(slow-guard): the dogs make no more than 120 teams
  claim every team in @teams {
    if team.load is some(sled) {
      sled.id < @next_id and sleds_numbered(sled.id, @waiting, @teams) <= 1
    }
  }

  // This follows from the last two, which are the ones that a reader can test.
  claim every id: Int {
    sleds_numbered(id, @waiting, @teams) <= (if id < @next_id { 1 } else { 0 })
  }

  // Only one sled of serum is out at a time.
  claim sleds_of_serum(@waiting, @teams) <= 1

  // Teams that share a home have different names.
  // allow(slow-guard): the dogs make no more than 120 teams
  claim every later in 0..@teams.size {
    every earlier in 0..later {
      @teams[earlier].home != @teams[later].home
        or @teams[earlier].lead_dog != @teams[later].lead_dog
    }
  }

  // These hold of any method, even one that's added later. Only a tick moves the clock, and no team
  // is replaced, moved or refreshed out of turn.
  claim every method except [tick] { @now == old @now }
  claim every method except [tick, form_team, disband, resize_team, set_held] {
    @keeps_teams_of(old self)
  }
  claim every method { @keeps_rests_of(old self) }

  // Between being posted and delivered, no sled is lost, copied, repacked or readdressed.
  claim every method except [post, post_serum, deliver] {
    @posted == old @posted
      and @delivered == old @delivered
      and every mail: Sled { @copies_of(mail) == (old self).copies_of(mail) }
  }

  // A sled only gets to another cabin behind dogs, which took it from the yard where they stood.
  claim every method except [tick, post, post_serum] {
    every sled in @waiting { (old @waiting).has(sled) }
  }
  claim every method except [tick, form_team, disband] { @hitches_fairly_since(old self) }

  // A held team never leaves home for ordinary mail.
  claim every method except [tick, form_team, disband] { @respects_holds_of(old self) }

// A Service that's read is tested against the claims on its state, and refused if it breaks one.
pub Service is Json

pub fn Service.new() -> Service { Service {} }

// Postage pays for more dogs.
pub fn dogs_owned(delivered: Size) -> Int {
  min(first_dogs + delivered / bags_per_new_dog, most_dogs)
}

pub fn Service.dogs_in_teams(self) -> Int {
  claim result + @spare_dogs == dogs_owned(@delivered)

  @teams.sum(team => team.dogs)
}

pub fn Service.bags_waiting(self) -> Int { @waiting.sum(sled => sled.bags) }

pub fn Service.bags_on_trail(self) -> Int {
  claim result + @bags_waiting() + @delivered == @posted

  @teams.sum(team => team.bags())
}

// Every sled that hasn't been delivered.
pub fn Service.sleds(self) -> List<Sled> { @waiting + @teams.filter_map(team => team.load) }

pub fn Service.sled(self, id: Int) -> Sled? { @sleds().first_where(sled => sled.id == id) }

pub fn Service.serum(self) -> Sled? {
  claim (result is none) == (sleds_of_serum(@waiting, @teams) == 0)

  @waiting.first_where(sled => sled.is_serum)
    else @teams.first_where(team => team.has_serum())?.load
}

fn Service.has_serum_at(self, cabin: CabinId) -> Bool {
  @waiting.any(sled => sled.is_serum and sled.at == cabin)
}

// Whether play could have reached this count. It would take ages to pass it, or to overflow from
// it.
pub fn is_sound_count(count: Int) -> Bool { 0 <= count <= 1_000_000_000_000 }

// What a Service that has been read needs besides its claims: no count is out of range, and nothing
// is dated ahead of the clock.
pub fn Service.has_sound_counts(self) -> Bool {
  [@now, @posted, @swaps, @next_id].all(is_sound_count)
    and @teams.all(team => team.id >= 0 and 0 <= team.idle_for <= @now)
    and @teams.filter_map(team => team.swap_gain).all(is_sound_count)
    and @sleds().all(sled => {
      sled.id >= 0
        and 0 <= sled.posted_at <= sled.arrived_at <= @now
        and 0 <= sled.ticks_hauled <= @now - sled.posted_at
    })
}

// ## Dogs

// Makes a team of spare dogs. Returns false if there aren't enough.
pub fn Service.form_team(edit self, home: CabinId, dogs: Dogs) -> Bool {
  claim result == (old @spare_dogs >= dogs)
  claim if result {
    @teams.last() is some(formed)
      and @teams == old @teams + [Team(old @next_id, home, dogs, formed.lead_dog)]
  }

  claim if not result { identical(self, old self) }
  claim @waiting == old @waiting

  if @spare_dogs < dogs { return false }
  lead_dog = @free_name_at(home)
  @spare_dogs -= dogs
  @teams.push(Team(@next_id, home, dogs, lead_dog))
  @next_id += 1
  true
}

// Each new team starts looking at a different place in the list, so that all the names get used.
fn Service.free_name_at(self, home: CabinId) -> Text {
  for k in 0..lead_dogs.size {
    name = lead_dogs[(@next_id + k).floor_mod(lead_dogs.size)]
    if not @teams.any(team => team.home == home and team.lead_dog == name) { return name }
  }

  panic("there are more names than a cabin has beds")
}

// A team can only be broken up once it's home and rested, so forming it again is no way to skip a
// rest.
pub fn Service.disband(edit self, index: Size) -> Bool {
  require index < @teams.size
  spec leaving = (old @teams)[index]
  claim result == (leaving.duty is :home and leaving.rest_left == 0)
  claim if result {
    @spare_dogs == old @spare_dogs + leaving.dogs
  } else {
    identical(self, old self)
  }

  claim if result { @teams == (old @teams)[..index] + (old @teams)[index + 1..] }
  claim @waiting == old @waiting

  if @teams[index].duty is not :home or not @teams[index].is_ready() { return false }
  @spare_dogs += @teams.remove(index).dogs
  true
}

// Takes the extra dogs from the spare ones, or gives some back. Returns false if there aren't
// enough, or if the team can't do with so few.
pub fn Service.resize_team(edit self, index: Size, dogs: Dogs) -> Bool {
  require index < @teams.size
  spec was = (old @teams)[index]
  claim result == (dogs - was.dogs <= old @spare_dogs and was.objection_to_size(dogs) is none)
  claim if result { @has_resized(old self, index, dogs) } else { identical(self, old self) }

  extra = dogs - @teams[index].dogs
  if extra > @spare_dogs or not @teams[index].resize(dogs) { return false }
  @spare_dogs -= extra
  true
}

pub fn Service.set_held(edit self, index: Size, is_held: Bool) {
  require index < @teams.size
  claim @differs_only_in_holds(old self)
  claim every k in 0..@teams.size {
    @teams[k].is_held == (if k == index { is_held } else { (old @teams)[k].is_held })
  }

  @teams[index].set_held(is_held)
}

// ## Mail

pub fn Service.post(edit self, from: CabinId, to: CabinId, bags: Bags) {
  claim @posted == old @posted + bags and @delivered == old @delivered
  claim @teams == old @teams

  // It stands where it was posted, with the address that it was given.
  spec packed = Sled {
    id: old @next_id,
    from,
    to,
    bags,
    at: from,
    posted_at: old @now,
    arrived_at: old @now,
  }

  claim @waiting == old @waiting + [packed]

  @waiting.push(Sled { id: @next_id, from, to, bags, at: from, posted_at: @now, arrived_at: @now })
  @posted += bags
  @next_id += 1
}

// Returns false if there's serum out already.
pub fn Service.post_serum(edit self, from: CabinId, to: CabinId) -> Bool {
  claim result == (sleds_of_serum(old @waiting, old @teams) == 0)
  claim if not result { identical(self, old self) }
  claim @teams == old @teams and @delivered == old @delivered

  // It's a full sled, and its clock starts now.
  spec packed = Sled {
    id: old @next_id,
    from,
    to,
    bags: 6,
    at: from,
    posted_at: old @now,
    arrived_at: old @now,
    is_serum: true,
  }

  claim if result {
    @waiting == old @waiting + [packed] and @posted == old @posted + 6
  }

  if @serum() is not none { return false }
  @post(from, to, most_bags)
  @waiting[@waiting.size - 1].is_serum = true
  true
}

// Unloads the sleds that have reached the town they were packed for, and returns them.
pub fn Service.deliver(edit self) -> List<Sled> {
  claim result == (old @waiting).filter(sled => sled.at == sled.to)
  claim @waiting == (old @waiting).filter(sled => sled.at != sled.to)
  claim @delivered == old @delivered + result.sum(sled => sled.bags)
  claim @teams == old @teams and @posted == old @posted

  var arrived = List<Sled>(), staying = List<Sled>(), delivered = @delivered
  for k, sled in @waiting {
    // Each bag so far has been either unloaded or kept.
    invariant delivered + staying.sum(kept => kept.bags)
      == @delivered + @waiting[..k].sum(seen => seen.bags)

    // No sled has been kept twice.
    invariant every id: Int {
      staying.count(kept => kept.id == id) <= @waiting[..k].count(seen => seen.id == id)
    }

    invariant staying.count(kept => kept.is_serum) <= @waiting[..k].count(seen => seen.is_serum)

    if sled.at == sled.to {
      arrived.push(sled)
      delivered += sled.bags
    } else {
      staying.push(sled)
    }
  }

  @spare_dogs += dogs_owned(delivered) - dogs_owned(@delivered)
  (@waiting, @delivered) = (staying, delivered)
  arrived
}

// ## Running

// Sends a team off with one of the waiting sleds. Returns false if it can't go.
pub fn Service.send(edit self, index: Size, leg: Leg, sled_index: Size) -> Bool {
  require index < @teams.size and sled_index < @waiting.size
  claim result == (old @teams)[index].can_set_out(leg, (old @waiting)[sled_index])
  claim if not result { identical(self, old self) }
  claim if result { @has_sent(old self, index, leg, (old @waiting)[sled_index]) }
  claim if result {
    @waiting == (old @waiting)[..sled_index] + (old @waiting)[sled_index + 1..]
  }

  if not @teams[index].set_out(leg, @waiting[sled_index]) { return false }
  _ = @waiting.remove(sled_index)
  true
}

// A held team only runs out light to where the serum is.
pub fn Service.send_light(edit self, index: Size, leg: Leg) -> Bool {
  require index < @teams.size
  spec sent = (old @teams)[index]
  spec is_kept_home =
    sent.is_held and sent.duty is :home and not (old self).has_serum_at(leg.far_end)
  claim result == (sent.can_set_out(leg, none) and not is_kept_home)
  claim if result { @has_sent(old self, index, leg, none) } else { identical(self, old self) }
  claim @waiting == old @waiting

  is_held_at_home = @teams[index].is_held and @teams[index].duty is :home
  if is_held_at_home and not @has_serum_at(leg.far_end) { return false }
  @teams[index].set_out(leg, none)
}

pub fn Service.swap_sleds(edit self, first: Size, second: Size) -> Bool {
  require first < second < @teams.size
  claim result == team.is_worth_swapping((old @teams)[first], (old @teams)[second])
  claim if not result { identical(self, old self) }
  claim if result {
    team.have_swapped(@teams[first], @teams[second], (old @teams)[first], (old @teams)[second])
  }

  claim @waiting == old @waiting and @teams.size == old @teams.size
  claim every k in 0..@teams.size { k == first or k == second or @teams[k] == (old @teams)[k] }

  var a = @teams[first], b = @teams[second]
  if not team.swap_sleds(edit a, edit b) { return false }
  @teams[first] = a
  @teams[second] = b
  @swaps += 1
  true
}

// Each team lives through exactly one tick, so no rest is hurried and no team is held up.
pub fn Service.tick(edit self) {
  claim @teams.size == old @teams.size
  claim every k in 0..@teams.size { @teams[k].is_one_tick_on((old @teams)[k]) }
  claim @now == old @now + 1

  // The sleds in the yards stay there, and those that come in stand behind them from now on.
  claim @waiting
    == old @waiting + (old @teams).filter_map(team => {
      team.sled_coming_in().map(sled => Sled { ..sled, arrived_at: @now })
    })

  @now += 1
  for index in 0..@teams.size {
    if @teams[index].tick() is some(sled) { @waiting.push(Sled { ..sled, arrived_at: @now }) }
  }
}

// ## What the claims say

// That one team has set out along that leg with that load, and no other has changed.
spec fn Service.has_sent(self, before: Service, index: Size, leg: Leg, load: Sled?) -> Bool {
  @teams.size == before.teams.size
    and index < @teams.size
    and @teams[index].has_set_out(before.teams[index])
    and @teams[index].leg() == leg
    and @teams[index].load == load
    and every k in 0..@teams.size { k == index or @teams[k] == before.teams[k] }
}

// That one team now has that many dogs, none has been made or lost, and nothing else has changed.
pub spec fn Service.has_resized(self, before: Service, index: Size, dogs: Dogs) -> Bool {
  (@now, @posted, @delivered) == (before.now, before.posted, before.delivered)
    and (@swaps, @next_id) == (before.swaps, before.next_id)
    and @waiting == before.waiting
    and @teams.size == before.teams.size
    and index < @teams.size
    and @teams[index].dogs == dogs
    and @teams[index].is_resized_from(before.teams[index])
    and @spare_dogs + dogs == before.spare_dogs + before.teams[index].dogs
    and every k in 0..@teams.size { k == index or @teams[k] == before.teams[k] }
}

// Each team is as it was, or has set out after its rest, or has swapped to get home sooner.
spec fn Service.keeps_teams_of(self, before: Service) -> Bool {
  @teams.size == before.teams.size and every k in 0..@teams.size {
    @teams[k] == before.teams[k]
      or @teams[k].has_set_out(before.teams[k])
      or @teams[k].has_swapped(before.teams[k])
  }
}

// A team that has set out with a sled found it waiting at its cabin, and hadn't brought it in.
spec fn Service.hitches_fairly_since(self, before: Service) -> Bool {
  @teams.size == before.teams.size and every k in 0..@teams.size {
    if not before.teams[k].is_running() and @teams[k].load is some(sled) {
      before.waiting.has(sled)
        and sled.at == before.teams[k].cabin()
        and sled.brought_by != @teams[k].id
    }
  }
}

// A held team that has left home either has the serum, or is running light to where it stood.
spec fn Service.respects_holds_of(self, before: Service) -> Bool {
  @teams.size == before.teams.size and every k in 0..@teams.size {
    if before.teams[k].is_held and before.teams[k].duty is :home and @teams[k].duty is not :home {
      @teams[k].has_serum()
        or (@teams[k].load is none
          and any sled in before.waiting { sled.is_serum and sled.at == @teams[k].cabin() })
    }
  }
}

pub spec fn Service.differs_only_in_holds(self, before: Service) -> Bool {
  (@now, @spare_dogs, @posted, @delivered)
      == (before.now, before.spare_dogs, before.posted, before.delivered)
    and (@swaps, @next_id) == (before.swaps, before.next_id)
    and @waiting == before.waiting
    and @teams.size == before.teams.size
    and every k in 0..@teams.size { @teams[k].is_alike_but_for_hold(before.teams[k]) }
}

spec fn Service.copies_of(self, mail: Sled) -> Int {
  @waiting.count(sled => is_same_mail(sled, mail))
    + @teams.count(team => is_same_mail(team.load, mail))
}

spec fn sleds_numbered(id: Int, waiting: [Sled], teams: [Team]) -> Int {
  waiting.count(sled => sled.id == id) + teams.count(team => team.load?.id == id)
}

spec fn sleds_of_serum(waiting: [Sled], teams: [Team]) -> Int {
  waiting.count(sled => sled.is_serum) + teams.count(team => team.has_serum())
}

// The same teams are there, and any that's held was held before.
pub spec fn Service.adds_no_hold_to(self, before: Service) -> Bool {
  @teams.size == before.teams.size and every k in 0..@teams.size {
    @teams[k].is_same_team(before.teams[k]) and (before.teams[k].is_held or not @teams[k].is_held)
  }
}

// Every team has the home and the leg that it had.
pub spec fn Service.keeps_legs_of(self, before: Service) -> Bool {
  @teams.size == before.teams.size and every k in 0..@teams.size {
    (@teams[k].home, @teams[k].leg()) == (before.teams[k].home, before.teams[k].leg())
  }
}

// Every team that had more rest to take than the time that has passed is still taking it.
pub spec fn Service.keeps_rests_of(self, before: Service) -> Bool {
  passed = @now - before.now
  passed >= 0 and every was in before.teams {
    was.rest_left <= passed or any team in @teams {
      (team.id, team.home, team.duty) == (was.id, was.home, was.duty)
        and team.lead_dog == was.lead_dog
        and team.rest_left == was.rest_left - passed
    }
  }
}
