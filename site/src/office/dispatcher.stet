// The dispatcher decides who pulls what. It only proposes: the service refuses anything that would
// break a rule, so a mistake here can slow the mail but can't harm a dog or lose a bag.
import ../land/network { Network, TrailId }
import ../rules/service { Service }
import ../rules/sled { CabinId, Sled, TeamId }
import ../rules/team { Leg, Team, have_just_met, is_within_reach }
import ./routes { Routes }

// How many ticks a rested team waits away from home, in hope of a load or in sight of one.
const short_wait = 90
const long_wait = 600

// Teams leave a cabin in single file, at least this many ticks apart on any one trail.
const headway = 130

// Returns the pairs of teams that have swapped. Teams are level for just one tick, so this has to
// be called after each.
pub fn arrange_swaps(edit service: Service, routes: Routes) -> List<(TeamId, TeamId)> {
  claim service.keeps_legs_of(old service) and service.waiting == old service.waiting
  claim service.now == old service.now and service.keeps_rests_of(old service)
  claim service.adds_no_hold_to(old service)

  var swapped = List<(TeamId, TeamId)>()
  for first in 0..service.teams.size {
    if service.teams[first].duty is not :outbound(_) { continue }
    for second in first + 1..service.teams.size {
      if not have_just_met(service.teams[first], service.teams[second]) { continue }

      // Two teams that are running light are each on their way to fetch something.
      if service.teams[first].load is none and service.teams[second].load is none { continue }
      if [first, second].any(k => is_coming_for_serum(service.teams[k], service, routes)) {
        continue
      }

      if service.swap_sleds(first, second) {
        swapped.push((service.teams[first].id, service.teams[second].id))
      }
    }
  }

  swapped
}

// Whether serum is standing where the team is heading or resting, and could go back behind it.
pub fn is_coming_for_serum(team: Team, service: Service, routes: Routes) -> Bool {
  serum = service.waiting.first_where(sled => sled.is_serum) else return false
  team.could_take_home(serum) and team.leg()?.trail == routes.trail_for(serum)
}

pub fn send_teams(edit service: Service, network: Network, routes: Routes) {
  proved require network.carries(service.teams) and network.houses(service) and routes.fit(network)
  claim network.carries(service.teams) and network.houses(service)
  claim service.now == old service.now and service.keeps_rests_of(old service)
  claim service.adds_no_hold_to(old service)

  // Serum is never left standing beside a team that could have taken it.
  claim every serum in service.waiting {
    if serum.is_serum { not could_send(serum, old service.teams, network, routes) }
  }

  if service.waiting.find_where(sled => sled.is_serum) is some(serum_index) {
    prove every k in 0..service.waiting.size { k == serum_index or not service.waiting[k].is_serum }
    _ = send_sled(edit service, serum_index, network, routes)
  }

  // Other sleds leave a cabin in the order that they came. One that leaves is taken off the list.
  var sled_index: Size = 0
  while sled_index < service.waiting.size {
    if not send_sled(edit service, sled_index, network, routes) { sled_index += 1 }
  }

  for index in 0..service.teams.size {
    :away(leg) = service.teams[index].duty else continue
    if should_wait(service.teams[index], leg, service, routes) { continue }
    if is_clear(leg.trail, leg.far_end, service) { _ = service.send_light(index, leg) }
  }
}

// A visitor that's going that way anyway comes first, and then the team that has been idle longest.
fn send_sled(edit service: Service, sled_index: Size, network: Network, routes: Routes) -> Bool {
  proved require network.carries(service.teams) and network.houses(service) and routes.fit(network)
  claim network.carries(service.teams) and network.houses(service)
  claim service.now == old service.now and service.keeps_rests_of(old service)
  claim service.adds_no_hold_to(old service)

  claim every sled in service.waiting { (old service.waiting).has(sled) }
  spec offered = (old service.waiting)[sled_index]
  claim if offered.is_serum {
    result == could_send(offered, old service.teams, network, routes)
  }

  claim if result and offered.is_serum {
    has_gone_to_the_largest(offered, service.teams, old service.teams, network, routes)
  }

  claim if result {
    service.waiting == (old service.waiting)[..sled_index] + (old service.waiting)[sled_index + 1..]
  }

  sled = service.waiting[sled_index]
  trail = routes.trail_for(sled) else return false
  if not sled.is_serum and not is_clear(trail, sled.at, service) { return false }
  able = positions(service.teams, team => {
    team.cabin() == sled.at and team.can_set_out(network.leg(trail, team.home), sled)
  })

  best = able.max_by(k => {
    team = service.teams[k]
    (fitness(team, sled), team.home != sled.at, team.idle_for)
  })

  if best is some(index) {
    return service.send(index, network.leg(trail, service.teams[index].home), sled_index)
  }

  fetch(edit service, sled, trail, network, routes)
  false
}

// Before any of that, serum gets the largest team, and on a tie a held one. To other mail they're
// all alike.
fn fitness(team: Team, sled: Sled) -> (Int, Bool) {
  if sled.is_serum { (team.dogs, team.is_held) } else { (0, false) }
}

// If no team that lives where a sled stands could ever take it, one comes from the next cabin.
// Ordinary mail is fetched as if held teams weren't there.
fn fetch(edit service: Service, sled: Sled, trail: TrailId, network: Network, routes: Routes) {
  proved require network.carries(service.teams) and network.houses(service)
  claim network.carries(service.teams) and network.houses(service)
  claim service.now == old service.now and service.keeps_rests_of(old service)
  claim service.adds_no_hold_to(old service) and service.waiting == old service.waiting

  next_cabin = network.trail(trail).other_end(sled.at)
  leg = network.leg(trail, next_cabin)
  if service.teams.any(team => team.home == sled.at and would_pull(team, sled, leg)) { return }
  is_one_coming = service.teams.any(team => {
    if sled.is_serum { return is_coming_for_serum(team, service, routes) }
    team.cabin() == sled.at and team.leg() == leg and not team.is_held
  })

  if is_one_coming { return }

  able = positions(service.teams, team => {
    team.home == next_cabin
      and team.duty is :home
      and team.is_ready()
      and would_pull(team, sled, leg)
  })

  index = able.max_by(k => fitness(service.teams[k], sled)) else return
  _ = service.send_light(index, leg)
}

// Whether a team lives at either end of a trail and could take the sled along it, once it's rested
// and released. If none could, waiting won't help.
pub fn is_team_for(team: Team, sled: Sled, trail: TrailId, network: Network) -> Bool {
  network.trail(trail).touches(team.home) and could_pull(team, sled, network.leg(trail, team.home))
}

fn is_clear(trail: TrailId, from: CabinId, service: Service) -> Bool {
  not service.teams.any(team => {
    leg = team.leg() else return false
    leg.trail == trail
      and team.is_running()
      and team.cabin() != from
      and team.whole_run(leg) - team.run_left < headway
  })
}

fn could_pull(team: Team, sled: Sled, leg: Leg) -> Bool {
  sled.brought_by != team.id and is_within_reach(leg.miles, team.dogs, sled.bags)
}

fn would_pull(team: Team, sled: Sled, leg: Leg) -> Bool {
  could_pull(team, sled, leg) and (sled.is_serum or not team.is_held)
}

// A team away from home waits for a return load, unless there's work for it at home.
fn should_wait(team: Team, leg: Leg, service: Service, routes: Routes) -> Bool {
  if service.waiting.any(sled => sled.at == team.home and routes.trail_for(sled) is not none) {
    return false
  }

  is_load_coming = service.teams.any(other => {
    sled = other.load else return false
    other.cabin() == leg.far_end and routes.next_trail(leg.far_end, sled.to) == leg.trail
  })

  team.idle_for < (if is_load_coming { long_wait } else { short_wait })
}

fn positions(teams: [Team], is_wanted: fn(Team) -> Bool) -> List<Size> {
  claim every index in result { index < teams.size and is_wanted(teams[index]) }
  claim every index in 0..teams.size {
    if is_wanted(teams[index]) { result.has(index) }
  }

  var found = List<Size>()
  for index, team in teams {
    if is_wanted(team) { found.push(index) }
  }

  found
}

// ## What the claims say

spec fn could_send(sled: Sled, teams: [Team], network: Network, routes: Routes) -> Bool {
  trail = routes.trail_for(sled) else return false
  any team in teams { team.can_set_out(network.leg(trail, team.home), sled) }
}

// Of the teams that could have taken the serum, none is larger than the one that has it, or as
// large and held while that one wasn't.
spec fn has_gone_to_the_largest(
  serum: Sled,
  teams: [Team],
  before: [Team],
  network: Network,
  routes: Routes,
) -> Bool {
  trail = routes.trail_for(serum) else return false
  teams.size == before.size and any k in 0..teams.size {
    teams[k].load == serum and every rival in before {
      if rival.can_set_out(network.leg(trail, rival.home), serum) {
        rival.dogs < before[k].dogs
          or (rival.dogs == before[k].dogs and (before[k].is_held or not rival.is_held))
      }
    }
  }
}
