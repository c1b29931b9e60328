// A dog team, and the round that it makes: out along one trail, a breather at the far end, back
// along the same trail, and a long sleep at home. Other modules can only change a Team through
// these methods, so its rules hold whatever the dispatcher asks for.
//
// Time is counted in ticks, and so is strength: a tick of running uses up one.
import json { Json }
import ./sled { Bags, CabinId, Sled, TeamId, bags_on, is_same_mail, most_bags }

pub const longest_leg = 70

// The rest that a team takes at the far end of a leg, and the least that it takes at home.
pub const breather = 200

// How long two teams stand still while they exchange sleds.
pub const swap_ticks = 80

pub type Dogs = Int where 4 <= it <= 8
pub type Miles = Int where 1 <= it <= longest_leg

// A trail as it's seen from a team's home.
pub data Leg { trail: Int, far_end: CabinId, miles: Miles }

pub type Duty = home | outbound(Leg) | away(Leg) | homebound(Leg)

Leg is Json
Duty is Json

// A team is named for its lead dog. `halt_left` is how much longer a swap will hold it up, and
// `idle_for` counts the ticks since its rest ended. A team that `is_held` is being kept for serum.
// One that `is_resized` has changed its size since it last left home. On the way home from a swap,
// `swap_gain` is how many ticks it stands to gain by that, or the serum does if that's less.
pub type Team {
  pub readonly id: TeamId,
  pub readonly home: CabinId,
  pub readonly dogs: Dogs,
  pub readonly lead_dog: Text,
  pub readonly strength: Size,
  pub readonly duty: Duty = :home,
  pub readonly load: Sled? = none,
  pub readonly run_left: Size = 0,
  pub readonly halt_left: Size = 0,
  pub readonly rest_left: Size = 0,
  pub readonly idle_for: Int = 0,
  pub readonly is_held: Bool = false,
  pub readonly is_resized: Bool = false,
  pub readonly swap_gain: Int? = none,
}
  // No team is on the trail with some of its rest still to take.
  claim if @duty.is_running() { @rest_left == 0 and @run_left > 0 }
  claim if not @duty.is_running() { @run_left == 0 and @load is none }
  claim @halt_left == 0 or @duty is :homebound(_)
  // A swap stays a gain all the way home.
  claim if @swap_gain is some(gain) { gain > 0 and @duty is :homebound(_) }
  // It's somewhere on its trail, and on the way out it has paid for just the ground behind it. What
  // a resized team has paid can't be told from its size.
  claim if @duty.leg() is some(leg) { @run_left <= run_ticks(leg.miles, @dogs, bags_on(@load)) }
  claim if @duty is :outbound(leg) and not @is_resized {
    full_strength(@dogs) - @strength == run_ticks(leg.miles, @dogs, bags_on(@load)) - @run_left
  }
  // Wherever it is, it has the strength to finish its leg and then get home.
  claim @strength >= @run_left + @duty.light_run_home()
  // A rest at home is long enough to bring back all of its strength.
  claim @strength <= full_strength(@dogs)
  claim if @duty is :home { @strength + 2 * @rest_left >= full_strength(@dogs) }
  // No halt or rest is longer than it should be.
  claim @halt_left <= swap_ticks
  claim 2 * @rest_left <= full_strength(if @is_resized { 8 } else { @dogs })
  claim if @duty is :away(_) { @rest_left <= breather }
  // A visitor has paid for its run out, and has had back just what its breather has given so far.
  claim if @duty is :away(leg) and not @is_resized {
    any bags in 0..=most_bags {
      @strength == min(
        full_strength(@dogs) - run_ticks(leg.miles, @dogs, bags) + breather - @rest_left,
        full_strength(@dogs),
      )
    }
  }

// A Team that's read is tested against those claims, and refused if it breaks one. That's why they
// only speak of its fields, since a reader can't call a method of what it hasn't yet made.
pub Team is Json

pub fn full_strength(dogs: Dogs) -> Size { 900 + 150 * dogs }

// How long a trail takes. The more bags there are to each dog, the slower it goes.
pub fn run_ticks(miles: Miles, dogs: Dogs, bags: Bags) -> Size {
  claim result >= light_ticks(miles)

  light_ticks(miles) + 8 * miles * bags / dogs
}

pub fn light_ticks(miles: Miles) -> Size { 12 * miles }

// Whether a fresh team of this size could pull the bags that far, and still get back.
pub fn is_within_reach(miles: Miles, dogs: Dogs, bags: Bags) -> Bool {
  run_ticks(miles, dogs, bags) + light_ticks(miles) <= full_strength(dogs)
}

pub const team_sizes: [Dogs; _] = [4, 6, 8]

// The smallest team that can take a full sled along a trail. The largest can take one along any.
pub fn dogs_needed(miles: Miles) -> Dogs {
  claim is_within_reach(miles, result, most_bags)

  if is_within_reach(miles, 4, most_bags) { return 4 }
  if is_within_reach(miles, 6, most_bags) { 6 } else { 8 }
}

pub fn Team.new(id: TeamId, home: CabinId, dogs: Dogs, lead_dog: Str) -> Team {
  claim (result.id, result.home, result.dogs) == (id, home, dogs) and result.lead_dog == lead_dog
  claim result.duty is :home and result.rest_left == 0 and result.load is none
  claim not result.is_held

  Team { id, home, dogs, lead_dog, strength: full_strength(dogs) }
}

// ## Questions

fn Duty.is_running(self) -> Bool { self is :outbound(_) | :homebound(_) }

pub fn Team.is_running(self) -> Bool { @duty.is_running() }

pub fn Team.is_ready(self) -> Bool { not @is_running() and @rest_left == 0 }

pub fn Team.is_fresh(self) -> Bool { @duty is :home and @is_ready() }

pub fn Team.bags(self) -> Bags { bags_on(@load) }

pub fn Team.has_serum(self) -> Bool { @load?.is_serum == true }

pub fn Team.leg(self) -> Leg? { @duty.leg() }

fn Duty.leg(self) -> Leg? {
  match self {
    :home => none
    :outbound(leg) | :away(leg) | :homebound(leg) => leg
  }
}

// The cabin where it is, or that it's running toward.
pub fn Team.cabin(self) -> CabinId {
  match @duty {
    :home | :homebound(_) => @home
    :outbound(leg) | :away(leg) => leg.far_end
  }
}

// The run that a team will still have to make once it has reached the far end.
fn Duty.light_run_home(self) -> Size {
  match self {
    :outbound(leg) | :away(leg) => light_ticks(leg.miles)
    :home | :homebound(_) => 0
  }
}

// The fewest ticks in which it could be home without a swap. A team that's heading out would have
// to finish its leg, take its breather, and come straight back with nothing to slow it.
pub fn Team.soonest_home(self) -> Int {
  claim (result == 0) == (@duty is :home)

  match @duty {
    :home => 0
    :outbound(leg) => @run_left + breather + light_ticks(leg.miles)
    :away(leg) => @rest_left + light_ticks(leg.miles)
    :homebound(_) => @halt_left + @run_left
  }
}

// A sled changes teams at every cabin, so the team that brought it can't take it on.
fn Team.may_hitch(self, load: Sled?) -> Bool {
  sled = load else return true
  sled.at == @cabin() and sled.brought_by != @id
}

pub fn Team.can_set_out(self, leg: Leg, load: Sled?) -> Bool {
  @is_ready() and @may_hitch(load) and match @duty {
    :home if @is_held and load?.is_serum == false => false
    :home => is_within_reach(leg.miles, @dogs, bags_on(load))
    :away(came_by) => leg == came_by and run_ticks(leg.miles, @dogs, bags_on(load)) <= @strength
    :outbound(_) | :homebound(_) => false
  }
}

// Whether it's a visitor at the sled's cabin, or on its way to be one, and will be able to take the
// sled home once it has had its breather.
pub fn Team.could_take_home(self, sled: Sled) -> Bool {
  (leg, rested) = match @duty {
    :outbound(way) => (way, @strength - @run_left + breather)
    :away(way) => (way, @strength + @rest_left)
    :home | :homebound(_) => return false
  }

  @may_hitch(sled) and run_ticks(leg.miles, @dogs, sled.bags) <= rested
}

// ## Changes

// Starts a run, either out from home or back along the leg that it came by. Returns false if it
// can't.
pub fn Team.set_out(edit self, leg: Leg, load: Sled?) -> Bool {
  claim result == (old self).can_set_out(leg, load)
  claim if not result { identical(self, old self) }
  claim if result { @has_set_out(old self) and @load == load and @leg() == leg }

  // No team sets out before its rest is complete, or on a leg that it can't finish.
  claim if result { old @rest_left == 0 and old @strength >= @run_left }

  // A rested team that's strong enough is never refused a sled that it may take.
  spec run = run_ticks(leg.miles, old @dogs, bags_on(load))
  spec may_take = if load is some(sled) {
    sled.at == (old self).cabin()
      and sled.brought_by != old @id
      and (sled.is_serum or not old @is_held or old @duty is not :home)
  }

  claim if old @rest_left == 0 and may_take {
    (if old @duty is :home and old @strength >= run + light_ticks(leg.miles) { result })
      and (if old @duty == :away(leg) and old @strength >= run { result })
  }

  // No sled has the same team for two legs running.
  claim if result and load is some(sled) {
    sled.at == (old self).cabin() and sled.brought_by != @id
  }

  // Setting out is never a quicker way home than `soonest_home` allowed for.
  claim @soonest_home() >= (old self).soonest_home()

  if not @can_set_out(leg, load) { return false }
  if @duty is :home { @is_resized = false }
  @duty = if @duty is :home { :outbound(leg) } else { :homebound(leg) }
  @run_left = run_ticks(leg.miles, @dogs, bags_on(load))
  (@load, @idle_for) = (load, 0)
  if @has_serum() { @is_held = false }
  true
}

pub fn Team.set_held(edit self, is_held: Bool) {
  claim @is_held == is_held and @is_alike_but_for_hold(old self)

  @is_held = is_held
}

// Lets one tick pass. If that ends a run, it returns the sled that has come in.
pub fn Team.tick(edit self) -> Sled? {
  claim @is_one_tick_on(old self)
  claim result == (old self).sled_coming_in()

  // The mailbags balance.
  claim @bags() + bags_on(result) == (old self).bags()

  // A rest can't be cut short, and every run ends in one.
  claim if not (old self).is_running() {
    @duty == old @duty and @rest_left == max(old @rest_left - 1, 0)
  }

  claim if (old self).is_running() and not @is_running() { @rest_left >= breather }

  // No team gets home before `soonest_home` said, and one that's on its way is never later.
  spec expected = (old self).soonest_home() - 1
  claim @soonest_home() >= expected
  claim if old @duty is :homebound(_) {
    @soonest_home() == expected and @duty is :homebound(_) | :home
  }

  if @halt_left > 0 {
    @halt_left -= 1
    return none
  }

  if not @is_running() {
    @rest()
    return none
  }

  @strength -= 1
  @run_left -= 1
  if edit @load is some(sled) { sled.ticks_hauled += 1 }
  if @run_left > 0 { return none }

  if @duty is :outbound(leg) {
    (@duty, @rest_left) = (:away(leg), breather)
  } else {
    (@duty, @rest_left) = (:home, max(breather, (full_strength(@dogs) - @strength + 1) / 2))
    @swap_gain = none
  }

  sled = try @load.take()
  Sled { ..sled, at: @cabin(), brought_by: @id }
}

// Dogs recover twice as fast in their own straw.
fn Team.rest(edit self) {
  proved require not @is_running()

  if @rest_left == 0 {
    @idle_for += 1
    return
  }

  @rest_left -= 1
  @strength = min(@strength + (if @duty is :home { 2 } else { 1 }), full_strength(@dogs))
}

// ## Swaps

// How long its whole leg takes with the load that it has.
pub fn Team.whole_run(self, leg: Leg) -> Size { run_ticks(leg.miles, @dogs, @bags()) }

// Whether two teams are heading for each other's homes, and drew level during the last tick.
pub fn have_just_met(a: Team, b: Team) -> Bool {
  :outbound(a_leg) = a.duty else return false
  :outbound(b_leg) = b.duty else return false
  if a_leg.trail != b_leg.trail or a_leg.far_end != b.home or b_leg.far_end != a.home {
    return false
  }

  // Each has the fraction run_left / whole_run still to go, and they meet when those add up to one.
  (a_whole, b_whole) = (a.whole_run(a_leg), b.whole_run(b_leg))
  overlap = a_whole * b_whole - a.run_left * b_whole - b.run_left * a_whole
  0 <= overlap < a_whole + b_whole
}

// How long it would take to go back the way it has come, with this many bags.
fn Team.run_back(self, leg: Leg, bags: Bags) -> Int {
  claim every run: Size {
    if @duty == :outbound(leg) and run > 0 { @is_retraced_in(run, bags) == (run >= result) }
  }

  whole = @whole_run(leg)
  max(((whole - @run_left) * run_ticks(leg.miles, @dogs, bags)).ceil_div(whole), 1)
}

// Whether it would be home sooner with the other team's load. Serum has to gain by it too.
fn Team.gains_by_turning_back(self, other: Team) -> Bool {
  :outbound(leg) = @duty else return false
  run = @run_back(leg, other.bags())
  if other.has_serum() and swap_ticks + run >= other.run_left { return false }
  run <= @strength and swap_ticks + run < @soonest_home()
}

pub fn is_worth_swapping(a: Team, b: Team) -> Bool {
  have_just_met(a, b) and a.gains_by_turning_back(b) and b.gains_by_turning_back(a)
}

// Two teams that meet exchange sleds and both turn for home, so each sled carries on the way that
// it was going. Returns false if they wouldn't both gain by it, or if serum wouldn't.
pub fn swap_sleds(edit a: Team, edit b: Team) -> Bool {
  claim result == is_worth_swapping(old a, old b)
  claim if not result { identical(a, old a) and identical(b, old b) }
  claim a.is_same_team(old a) and b.is_same_team(old b)
  claim a.strength == old a.strength and b.strength == old b.strength
  claim if result { a.load == old b.load and b.load == old a.load }

  // Each sled is still bound for the same cabin.
  claim if result {
    a.cabin() == (old b).cabin() and b.cabin() == (old a).cabin()
  }

  // Each goes back along its own leg, over all the ground that it has covered. So the two runs
  // take in the whole trail between them, and neither sled skips any of it.
  claim if result { a.has_turned_back(old a) and b.has_turned_back(old b) }
  claim if result { cover_the_trail(a, b) }

  // It's made only where they draw level, and always if both have the strength and would gain.
  claim if result { are_level(old a, old b) }
  spec a_would_gain = any run: Size { (old a).would_gain(old b, run) }
  spec b_would_gain = any run: Size { (old b).would_gain(old a, run) }
  claim if are_level(old a, old b) and a_would_gain and b_would_gain { result }

  // Both are on their way home, and will be there sooner than they could have been otherwise.
  claim if result { a.duty is :homebound(_) and b.duty is :homebound(_) }
  claim if result {
    a.soonest_home() < (old a).soonest_home() and b.soonest_home() < (old b).soonest_home()
  }

  // Serum gets to the next cabin sooner than it would have.
  claim if result {
    a.hastens_any_serum_of(old b) and b.hastens_any_serum_of(old a)
  }

  // Each keeps note of what it has to beat, so that no change of size can undo that.
  claim if result {
    a.knows_the_time_to_beat(old a, old b) and b.knows_the_time_to_beat(old b, old a)
  }

  if not is_worth_swapping(a, b) { return false }
  (a_as_met, b_as_met) = (copy a, copy b)
  a.turn_back(b_as_met)
  b.turn_back(a_as_met)
  proof runs_back_cover_the_trail(old a, old b, a, b)
  true
}

fn Team.turn_back(edit self, other: Team) {
  proved require @gains_by_turning_back(other)
  claim @has_turned_back(old self) and @keeps_hold_until_serum(old self)

  :outbound(leg) = @duty else return
  due = if other.has_serum() { min(@soonest_home(), other.run_left) } else { @soonest_home() }
  @run_left = @run_back(leg, other.bags())
  @swap_gain = due - swap_ticks - @run_left
  (@duty, @load, @halt_left) = (:homebound(leg), other.load, swap_ticks)
  if @has_serum() { @is_held = false }
}

// ## Changing size

// Why a team that's out can't do with fewer dogs.
pub type Objection = too_weak | undoes_swap

// How long the rest of its run would take with this many dogs. It's 0 if it isn't running.
fn Team.run_left_with(self, dogs: Dogs) -> Int {
  leg = @leg() else return 0
  (@run_left * run_ticks(leg.miles, dogs, @bags())).ceil_div(@whole_run(leg))
}

// A change of size is no rest. A team that's out is as tired as it was, and one at home lacks what
// the rest of its sleep will give it.
fn Team.strength_with(self, dogs: Dogs) -> Int {
  if @duty is :home { return max(full_strength(dogs) - 2 * @rest_left, 0) }
  @strength + full_strength(dogs) - full_strength(@dogs)
}

pub fn Team.objection_to_size(self, dogs: Dogs) -> Objection? {
  run = @run_left_with(dogs)
  if @strength_with(dogs) < run + @duty.light_run_home() { return :too_weak }
  if @swap_gain is some(gain) and run - @run_left >= gain { :undoes_swap } else { none }
}

// Gives it this many dogs, wherever it is. Returns false if it then couldn't get home, or if a swap
// would then have been no gain.
pub fn Team.resize(edit self, dogs: Dogs) -> Bool {
  claim result == ((old self).objection_to_size(dogs) is none)
  claim if result {
    @dogs == dogs and @is_resized_from(old self)
  } else {
    identical(self, old self)
  }

  // Only a team that's out is ever refused, only fewer dogs, and only for one of those two reasons.
  claim if old @duty is :home or dogs >= old @dogs { result }
  claim every run: Size {
    if (old self).would_finish_in(run, dogs)
        and old @strength + 150 * (dogs - old @dogs) >= run + (old @duty).light_run_home()
        and (if old @swap_gain is some(gain) { run < old @run_left + gain }) {
      result
    }
  }

  if @objection_to_size(dogs) is not none { return false }
  (run, strength) = (@run_left_with(dogs), @strength_with(dogs))
  if edit @swap_gain is some(gain) { gain += @run_left - run }
  (@dogs, @run_left, @strength, @is_resized) = (dogs, run, strength, true)
  true
}

// ## What the claims say

// It's the same team in the same place, with the same load, hold and rest, and the pace of its
// size.
pub spec fn Team.is_resized_from(self, before: Team) -> Bool {
  (@id, @home, @duty, @load) == (before.id, before.home, before.duty, before.load)
    and (@halt_left, @rest_left, @idle_for) == (before.halt_left, before.rest_left, before.idle_for)
    and @lead_dog == before.lead_dog
    and @is_held == before.is_held
    and before.would_finish_in(@run_left, @dogs)
    and @due_without_swap() == before.due_without_swap()
    and if @duty is :home {
      @strength == 0 or @tiredness() >= before.tiredness()
    } else {
      @tiredness() == before.tiredness()
    }
}

spec fn Team.tiredness(self) -> Int { full_strength(@dogs) - @strength }

// Whether this is the shortest run in which that many dogs would cover the ground that it has left.
spec fn Team.would_finish_in(self, run: Int, dogs: Dogs) -> Bool {
  leg = @leg() else return run == 0
  (was, becomes) = (@leg_ticks(@bags()), run_ticks(leg.miles, dogs, @bags()))
  (run - 1) * was < @run_left * becomes <= run * was
}

// The time that a team which has swapped has to beat, in ticks from now.
spec fn Team.due_without_swap(self) -> Int? { @halt_left + @run_left + try @swap_gain }

// It had finished its rest, and now has the whole of a run ahead of it: either out from home at
// full strength, or back by the leg that it came on.
pub spec fn Team.has_set_out(self, before: Team) -> Bool {
  @is_same_team(before)
    and (before.rest_left, @halt_left, @strength) == (0, 0, before.strength)
    and @run_left == @leg_ticks(@bags())
    and @keeps_hold_until_serum(before)
    and match before.duty {
      :home => @duty is :outbound(_) and @strength == full_strength(@dogs)
      :away(leg) => @duty == :homebound(leg)
      :outbound(_) | :homebound(_) => false
    }
}

// It has just been given a load, which ends its hold if that's serum, and otherwise doesn't.
spec fn Team.keeps_hold_until_serum(self, before: Team) -> Bool {
  @is_held == (before.is_held and not @has_serum())
}

pub spec fn Team.is_alike_but_for_hold(self, before: Team) -> Bool {
  self == Team { ..before, is_held: @is_held }
}

// All that a tick does to a team. It stands for a swap, or it rests, or it runs.
pub spec fn Team.is_one_tick_on(self, before: Team) -> Bool {
  @is_same_team(before)
    and @is_held == before.is_held
    and if before.halt_left > 0 {
      self == Team { ..before, halt_left: before.halt_left - 1 }
    } else if before.is_running() {
      @has_run_a_tick(before)
    } else {
      @has_rested_a_tick(before)
    }
}

// The sled that it will leave at a cabin on the next tick, if its run ends then.
pub spec fn Team.sled_coming_in(self) -> Sled? {
  if @halt_left > 0 or @run_left != 1 { return none }
  sled = try @load
  ticks_hauled = min(sled.ticks_hauled + 1, Int.max_value())
  Sled { ..sled, at: @cabin(), brought_by: @id, ticks_hauled }
}

// It's one tick farther on and one weaker. If that ends the run, its rest begins.
spec fn Team.has_run_a_tick(self, before: Team) -> Bool {
  (@run_left, @strength) == (before.run_left - 1, before.strength - 1)
    and @halt_left == 0
    and if @run_left > 0 {
      @duty == before.duty and is_same_mail(@load, before.load) and @swap_gain == before.swap_gain
    } else if before.duty is :outbound(leg) {
      @duty == :away(leg) and @rest_left == breather
    } else {
      @duty is :home and @rest_left == max(breather, (full_strength(@dogs) - @strength).ceil_div(2))
    }
}

// It stays where it is, and gains strength only while it has some rest left to take.
spec fn Team.has_rested_a_tick(self, before: Team) -> Bool {
  gain = if before.rest_left == 0 { 0 } else if before.duty is :home { 2 } else { 1 }
  @duty == before.duty
    and @rest_left == max(before.rest_left - 1, 0)
    and @strength == min(before.strength + gain, full_strength(@dogs))
}

// How long its leg takes from end to end with these bags, or 0 if it's at home.
spec fn Team.leg_ticks(self, bags: Bags) -> Int {
  leg = @leg() else return 0
  run_ticks(leg.miles, @dogs, bags)
}

// Whether a run of this many ticks, with these bags, takes an outbound team back over all the
// ground that it has covered. Each is a share of the whole leg, and the two are cross-multiplied.
spec fn Team.is_retraced_in(self, run: Int, bags: Bags) -> Bool {
  way_out = @leg_ticks(@bags())
  run * way_out >= (way_out - @run_left) * @leg_ticks(bags)
}

// They met, and each now has the other's sled, bound for the same cabin as before.
pub spec fn have_swapped(a: Team, b: Team, old_a: Team, old_b: Team) -> Bool {
  are_level(old_a, old_b)
    and a.has_swapped(old_a)
    and b.has_swapped(old_b)
    and (a.load, a.cabin()) == (old_b.load, old_b.cabin())
    and (b.load, b.cabin()) == (old_a.load, old_a.cabin())
    and cover_the_trail(a, b)
    and a.hastens_any_serum_of(old_b)
    and b.hastens_any_serum_of(old_a)
    and a.knows_the_time_to_beat(old_a, old_b)
    and b.knows_the_time_to_beat(old_b, old_a)
}

// That's when it could have been home without the swap, or when any serum would have been in.
spec fn Team.knows_the_time_to_beat(self, before: Team, other: Team) -> Bool {
  @due_without_swap()
    == if other.has_serum() {
      min(before.soonest_home(), other.halt_left + other.run_left)
    } else {
      before.soonest_home()
    }
}

// If the other team had serum, this one will have it in before that one would have.
spec fn Team.hastens_any_serum_of(self, other: Team) -> Bool {
  if other.has_serum() { @halt_left + @run_left < other.halt_left + other.run_left }
}

// Its part in a swap has cost it no strength yet, and will get it home sooner.
pub spec fn Team.has_swapped(self, before: Team) -> Bool {
  @is_same_team(before)
    and @has_turned_back(before)
    and @keeps_hold_until_serum(before)
    and @strength == before.strength
    and @soonest_home() < before.soonest_home()
}

// It has stopped for a swap, and its run home is the shortest that retraces its run out.
pub spec fn Team.has_turned_back(self, before: Team) -> Bool {
  :outbound(leg) = before.duty else return false
  @duty == :homebound(leg)
    and @halt_left == swap_ticks
    and before.is_retraced_in(@run_left, @bags())
    and (@run_left == 1 or not before.is_retraced_in(@run_left - 1, @bags()))
}

spec fn Team.would_gain(self, other: Team, run: Size) -> Bool {
  @is_retraced_in(run, other.bags())
    and 0 < run <= @strength
    and swap_ticks + run < @soonest_home()
    and if other.has_serum() { swap_ticks + run < other.run_left }
}

// They're heading for each other's homes on one trail. The shares of it that they have left to run
// come to no more than the whole, and a tick ago they came to more.
pub spec fn are_level(a: Team, b: Team) -> Bool {
  (a_whole, b_whole) = (a.leg_ticks(a.bags()), b.leg_ticks(b.bags()))
  a.duty is :outbound(_)
    and b.duty is :outbound(_)
    and a.leg()?.trail == b.leg()?.trail
    and a.cabin() == b.home
    and b.cabin() == a.home
    and a.run_left * b_whole + b.run_left * a_whole <= a_whole * b_whole
    and (a.run_left + 1) * b_whole + (b.run_left + 1) * a_whole > a_whole * b_whole
}

// The shares of their trail that they have left to run come to the whole of it, or more.
pub spec fn cover_the_trail(a: Team, b: Team) -> Bool {
  (a_whole, b_whole) = (a.leg_ticks(a.bags()), b.leg_ticks(b.bags()))
  a.run_left * b_whole + b.run_left * a_whole >= a_whole * b_whole
}

pub spec fn Team.is_same_team(self, before: Team) -> Bool {
  @id == before.id
    and @home == before.home
    and @dogs == before.dogs
    and @lead_dog == before.lead_dog
}

proof fn runs_back_cover_the_trail(old_a: Team, old_b: Team, a: Team, b: Team) {
  require are_level(old_a, old_b) and a.has_turned_back(old_a) and b.has_turned_back(old_b)
  require a.is_same_team(old_a) and b.is_same_team(old_b)
  claim cover_the_trail(a, b)

  (a_out, b_out) = (old_a.leg_ticks(old_a.bags()), old_b.leg_ticks(old_b.bags()))
  larger_shares(
    (a_out - old_a.run_left, a_out),
    (b_out - old_b.run_left, b_out),
    (a.run_left, a.leg_ticks(a.bags())),
    (b.run_left, b.leg_ticks(b.bags())),
  )
}

// Each pair is a fraction. If p + q >= 1, r >= p and s >= q, then r + s >= 1.
proof fn larger_shares(p: (Int, Int), q: (Int, Int), r: (Int, Int), s: (Int, Int)) {
  require p.1 > 0 and q.1 > 0 and r.1 > 0 and s.1 > 0
  require p.0 * q.1 + q.0 * p.1 >= p.1 * q.1
  require r.0 * p.1 >= p.0 * r.1 and s.0 * q.1 >= q.0 * s.1
  claim r.0 * s.1 + s.0 * r.1 >= r.1 * s.1

  prove (r.0 * p.1) * (q.1 * s.1) >= (p.0 * r.1) * (q.1 * s.1)
  prove (s.0 * q.1) * (p.1 * r.1) >= (q.0 * s.1) * (p.1 * r.1)
}
