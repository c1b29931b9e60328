// The sentences that say what's going on.
import ../land/network { Trail }
import ../land/towns { Town }
import ../office/holdups { Holdup }
import ../office/serum { Run, SendRefusal }
import ../rules/sled { CabinId, Sled }
import ../rules/team { Dogs, Miles, Team, dogs_needed }
import ../world { Resize, World, ticks_per_second }

// This many sleds at one cabin are a queue.
const queue_size = 3

// A sled that has stood in one yard for a minute has had a long wait.
const ticks_per_minute = 60 * ticks_per_second

const free_some_dogs = "Stand down an idle team elsewhere to free some dogs."

pub fn team_name(team: Team) -> Text { "{team.lead_dog}'s team of {team.dogs}" }

pub fn team_status(team: Team, world: World) -> Text {
  place = world.network.cabin(team.cabin()).name
  cargo = if team.has_serum() { "the serum" } else { team.bags().with_noun("bag", "bags") }
  load = if team.load is none { "light" } else { "with {cargo}" }
  rest = "{team.rest_left.ceil_div(ticks_per_second)} s to go"
  match team.duty {
    :home if team.is_ready() and team.is_held => "Held for serum"
    :home if team.is_ready() => "Fresh and ready"
    :home => "Asleep, {rest}"
    :outbound(_) => "To {place} {load}"
    :away(_) if team.is_ready() => "Waiting for a load at {place}"
    :away(_) => "Resting at {place}, {rest}"
    :homebound(_) if team.halt_left > 0 => "Swapping sleds on the trail"
    :homebound(_) => "Coming home {load}"
  }
}

// Why a team that's out has to keep its dogs for now, if it does.
pub fn why_not_fewer(team: Team) -> Text? {
  match try team.objection_to_size(try Dogs.of(team.dogs + Resize.fewer.dogs)) {
    :too_weak => "Needs every dog to get home"
    :undoes_swap => "Needs every dog after its swap"
  }
}

pub fn sled_title(sled: Sled, world: World) -> Text {
  cargo = if sled.is_serum { "Serum" } else { sled.bags.with_noun("bag", "bags") }
  "{cargo} for {world.network.cabin(sled.to).name}"
}

pub fn sled_status(sled: Sled, world: World) -> Text {
  team = world.service.teams.first_where(team => team.load?.id == sled.id)
    else return waiting_status(sled, world)
  "{team_name(team)} is taking it to {world.network.cabin(team.cabin()).name}."
}

fn waiting_status(sled: Sled, world: World) -> Text {
  place = world.network.cabin(sled.at).name
  match holdups.of_sled(sled, world) {
    some(:stranded) => "It's stranded at {place}, with no way to its town."
    some(:stuck(_)) => "It's stuck at {place}, where no team can take it on."
    some(:on_hold(_)) => "It's at {place}, where only a held team could take it on."
    none => "It's waiting for fresh dogs at {place}."
  }
}

// Why a team that's standing ready beside a sled doesn't take it, if no other there is ready.
pub fn why_not_taken(sled: Sled, world: World) -> Text? {
  if not world.service.waiting.has(sled) or world.routes.trail_for(sled) is none { return none }
  [team] =
    world.service.teams.filter(it => it.is_ready() and it.cabin() == sled.at) else return none
  if sled.brought_by != team.id { return none }
  "The only ready team there, {team_name(team)}, brought it in, and so can't take it on."
}

pub fn journey(sled: Sled, world: World) -> Text {
  (now, hauled) = (world.service.now, sled.ticks_hauled / ticks_per_second)
  seconds = if sled.is_serum {
    serum.seconds_out(sled, now)
  } else {
    (now - sled.posted_at) / ticks_per_second
  }

  "It was posted in {world.network.cabin(sled.from).name} {seconds} s ago, and has been moving for {hauled} s."
}

pub fn trail_summary(miles: Miles) -> Text {
  "{miles} miles, for teams of {dogs_needed(miles)} or more"
}

// ## Serum

pub table send_refusal(refusal: SendRefusal, run: Run) -> Text {
  :already_out | _ => "Serum is already out, and no more can be sent until it's delivered."
  :no_route    | _ => "There's no route from Port Ansel to {run.town.title}."
}

pub fn run_result(run: Run, seconds: Int) -> Text {
  "The serum reached {run.town.title} in {seconds} s: {run.verdict(seconds).words}."
}

// ## Cabins

// A few words for a cabin's label, if it needs attention.
pub fn trouble_at(id: CabinId, world: World) -> Text? {
  if holdups.worst_at(id, world) is some(holdup) { return warning_of(holdup, world) }
  if world.network.cabin(id).is_closing { return "closing" }
  if towns.town_at(id) is some(town) and not world.is_served(town) {
    return if world.received[id] > 0 { "cut off" } else { "no mail yet" }
  }

  if world.teams_at(id) == 0 { return "no dogs" }
  if world.has_unworked_trail(id) { return "needs a larger team" }
  (waiting, minutes) = (world.sleds_at(id), world.longest_wait_at(id) / ticks_per_minute)
  if minutes > 0 {
    return "{waiting.with_noun("sled", "sleds")} waiting, {minutes} min"
  }

  if waiting >= queue_size { "{waiting} sleds waiting" } else { none }
}

fn warning_of(holdup: Holdup, world: World) -> Text {
  match holdup {
    :stranded => "mail stranded"
    :stuck(trail) =>
      "mail stuck: needs a new team of {dogs_needed(world.network.trail(trail).miles)}"
    :on_hold(_) => "mail waiting: teams on hold"
  }
}

// ## Advice

// The most useful thing for the player to do next.
pub fn advice(world: World) -> Text {
  for id, cabin in world.network.cabins {
    if towns.town_at(id) is some(town) and not world.is_served(town) { continue }
    if cabin.is_closing or world.teams_at(id) > 0 { continue }
    if not world.can_form_team(id, 4) { return "{cabin.name} has no teams. {free_some_dogs}" }
    return "Click {cabin.name} and give it some teams."
  }

  if yard_most_in_need(world) is some(id) { return advice_on_mail_at(id, world) }

  town = Town.all.first_where(town => not world.is_served(town))
    else return "Every town has its mail. Keep it moving."
  "Drag from a cabin to draw a trail toward {town.title}."
}

// One sled that will never move matters more than a queue that will. So stranded or stuck mail
// comes first, then mail that waits on holds, then a long wait, and then a long queue.
fn yard_most_in_need(world: World) -> CabinId? {
  cabins = world.network.cabins.keys()
  var first_on_hold: CabinId? = none
  for id in cabins {
    holdup = holdups.worst_at(id, world) else continue
    match holdup {
      :stranded | :stuck(_) => return id
      :on_hold(_) => if first_on_hold is none { first_on_hold = id }
    }
  }

  if first_on_hold is not none { return first_on_hold }

  slowest = cabins.max_by(id => world.longest_wait_at(id)) else panic("the towns are always there")
  if world.longest_wait_at(slowest) >= ticks_per_minute { return slowest }

  // The queue at a cabin that's closing can only shrink.
  open = cabins.filter(id => not world.network.cabin(id).is_closing)
  busiest = open.max_by(id => world.sleds_at(id)) else panic("towns are never closed")
  if world.sleds_at(busiest) > queue_size { busiest } else { none }
}

fn advice_on_mail_at(id: CabinId, world: World) -> Text {
  remedy = match holdups.worst_at(id, world) {
    some(:stranded) => "It has no way to its town, so draw it a trail."
    some(:stuck(trail)) => remedy_for_stuck_mail(id, world.network.trail(trail), world)
    some(:on_hold(team)) =>
      "Release {team_name(team)}, which is held at {world.network.cabin(team.home).name}."
    none => remedy_for_slow_mail(id, world)
  }

  "Mail is waiting at {world.network.cabin(id).name}. {remedy}"
}

fn remedy_for_slow_mail(id: CabinId, world: World) -> Text {
  if world.network.cabin(id).is_closing {
    "It's closing, and takes no more teams unless you keep it open."
  } else if not world.has_free_bed(id) {
    "Its beds are full, so draw a way round it."
  } else if not world.can_form_team(id, 4) {
    free_some_dogs
  } else {
    "Click it and add a team."
  }
}

// Mail is never routed into a cabin that's closing, so the next one can always be given a team.
fn remedy_for_stuck_mail(id: CabinId, trail: Trail, world: World) -> Text {
  (next, dogs) = (trail.other_end(id), dogs_needed(trail.miles))
  (need, name) = ("It needs a new team of {dogs} or more", world.network.cabin(next).name)
  match (world.has_free_bed(id), world.has_free_bed(next)) {
    (false, false) => "{need}. Stand down a team at {name} to free a bed."
    _ if world.service.spare_dogs < dogs => "{need}. {free_some_dogs}"
    (true, true) => "{need}, there or at {name}."
    (true, false) => "{need} there."
    (false, true) => "{need} at {name}."
  }
}
