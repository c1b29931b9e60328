// The dispatcher decides who pulls what. It only proposes: the service refuses anything that would
// break a rule, so a mistake here can slow the mail but can't harm a dog or lose a bag.
import ../land/network { Network, Trail, TrailId }
import ../rules/service { Service }
import ../rules/sled { CabinId, Sled, TeamId }
import ../rules/team { Leg, Team, have_just_met, is_within_reach }
import ./routes { Routes }

// How many ticks a rested team waits away from home, in hope of a load or in sight of one.
const short_wait = 90
const long_wait = 600

// Teams leave a cabin in single file, at least this many ticks apart on any one trail.
const headway = 130

// Returns the pairs of teams that have swapped. Teams are level for just one tick, so this has to
// be called after each.
pub fn arrange_swaps(edit service: Service, routes: Routes) -> List<(TeamId, TeamId)> {
  claim service.keeps_legs_of(old service) and service.waiting == old service.waiting
  claim service.now == old service.now and service.keeps_rests_of(old service)
  claim service.adds_no_hold_to(old service)

  var swapped = List<(TeamId, TeamId)>()
  for first in 0..service.teams.size {
    if service.teams[first].duty is not :outbound(_) { continue }
    for second in first + 1..service.teams.size {
      if not have_just_met(service.teams[first], service.teams[second]) { continue }

      // Two teams that are running light are each on their way to fetch something.
      if service.teams[first].load is none and service.teams[second].load is none { continue }
      if [first, second].any(k => is_coming_for_serum(service.teams[k], service, routes)) {
        continue
      }

      if service.swap_sleds(first, second) {
        swapped.push((service.teams[first].id, service.teams[second].id))
      }
    }
  }

  swapped
}

// Serum goes first, then other mail, and then the visitors that are done waiting for a load.
pub fn send_teams(edit service: Service, network: Network, routes: Routes) {
  proved require network.carries(service.teams) and network.houses(service) and routes.fit(network)
  claim network.carries(service.teams) and network.houses(service)
  claim service.now == old service.now and service.keeps_rests_of(old service)
  claim service.adds_no_hold_to(old service)

  // Serum is never left standing beside a team that could have taken it.
  claim every serum in service.waiting {
    if serum.is_serum { not could_send(serum, old service.teams, network, routes) }
  }

  if service.waiting.find_where(sled => sled.is_serum) is some(serum_index) {
    prove every k in 0..service.waiting.size { k == serum_index or not service.waiting[k].is_serum }
    _ = send_serum(edit service, serum_index, network, routes)
  }

  // Other sleds leave a cabin in the order that they came. One that leaves is taken off the list.
  var sled_index: Size = 0
  while sled_index < service.waiting.size {
    is_serum = service.waiting[sled_index].is_serum
    if is_serum or not send_mail(edit service, sled_index, network, routes) { sled_index += 1 }
  }

  for index in 0..service.teams.size {
    :away(leg) = service.teams[index].duty else continue
    if should_wait(service.teams[index], leg, service, routes) { continue }
    if has_gap(leg.trail, leg.far_end, service) { _ = service.send_light(index, leg) }
  }
}

// A team away from home waits for a return load, unless there's work for it at home.
fn should_wait(team: Team, leg: Leg, service: Service, routes: Routes) -> Bool {
  if service.waiting.any(sled => sled.at == team.home and routes.trail_for(sled) is not none) {
    return false
  }

  is_load_coming = service.teams.any(other => {
    sled = other.load else return false
    other.cabin() == leg.far_end and routes.next_trail(leg.far_end, sled.to) == leg.trail
  })

  team.idle_for < (if is_load_coming { long_wait } else { short_wait })
}

// ## Ordinary mail

// It waits for a gap, and then goes to the team whose turn it is. Returns whether it has left.
fn send_mail(edit service: Service, sled_index: Size, network: Network, routes: Routes) -> Bool {
  proved require network.carries(service.teams) and network.houses(service) and routes.fit(network)
  claim network.carries(service.teams) and network.houses(service)
  claim service.now == old service.now and service.keeps_rests_of(old service)
  claim service.adds_no_hold_to(old service)
  claim every sled in service.waiting { (old service.waiting).has(sled) }
  claim if result {
    service.waiting == (old service.waiting)[..sled_index] + (old service.waiting)[sled_index + 1..]
  }

  sled = service.waiting[sled_index]
  trail = routes.trail_for(sled) else return false
  if not has_gap(trail, sled.at, service) { return false }
  takers = ready_to_take(sled, trail, service.teams, network)
  if takers.max_by(k => turn_of(service.teams[k], sled)) is some(index) {
    return service.send(index, network.leg(trail, service.teams[index].home), sled_index)
  }

  fetch_mail(edit service, sled, trail, network)
  false
}

// If no team that lives where it stands could ever take it, and no visitor is there or on the way,
// the first that can comes from the next cabin. Held teams count for nothing in any of that.
fn fetch_mail(edit service: Service, sled: Sled, id: TrailId, network: Network) {
  proved require network.carries(service.teams) and network.houses(service)
  claim network.carries(service.teams) and network.houses(service)
  claim service.now == old service.now and service.keeps_rests_of(old service)
  claim service.adds_no_hold_to(old service) and service.waiting == old service.waiting

  trail = network.trail(id)
  has_own_team = service.teams.any(team => {
    team.home == sled.at and not team.is_held and could_ever_take(team, sled, trail)
  })

  if has_own_team { return }

  next_cabin = trail.other_end(sled.at)
  leg = network.leg(id, next_cabin)
  is_one_coming =
    service.teams.any(team => team.cabin() == sled.at and team.leg() == leg and not team.is_held)
  if is_one_coming { return }

  index = service.teams.find_where(team => {
    team.home == next_cabin
      and team.is_fresh()
      and not team.is_held
      and could_ever_take(team, sled, trail)
  }) else return

  _ = service.send_light(index, leg)
}

// Whether the last team to leave a cabin by this trail is far enough ahead for another to follow.
fn has_gap(trail: TrailId, from: CabinId, service: Service) -> Bool {
  not service.teams.any(team => {
    leg = team.leg() else return false
    leg.trail == trail
      and team.is_running()
      and team.cabin() != from
      and team.whole_run(leg) - team.run_left < headway
  })
}

// ## Serum

// It needs no gap, and goes to the best team for it, with ties settled by turn. Returns whether it
// has left.
fn send_serum(edit service: Service, sled_index: Size, network: Network, routes: Routes) -> Bool {
  proved require sled_index < service.waiting.size and service.waiting[sled_index].is_serum
  proved require network.carries(service.teams) and network.houses(service) and routes.fit(network)
  claim network.carries(service.teams) and network.houses(service)
  claim service.now == old service.now and service.keeps_rests_of(old service)
  claim service.adds_no_hold_to(old service)
  claim every sled in service.waiting { (old service.waiting).has(sled) }
  claim if result {
    service.waiting == (old service.waiting)[..sled_index] + (old service.waiting)[sled_index + 1..]
  }

  spec offered = (old service.waiting)[sled_index]
  claim result == could_send(offered, old service.teams, network, routes)
  claim if result {
    has_gone_to_the_largest(offered, service.teams, old service.teams, network, routes)
  }

  serum = service.waiting[sled_index]
  trail = routes.trail_for(serum) else return false
  takers = ready_to_take(serum, trail, service.teams, network)
  best = takers.max_by(k => (rank_for_serum(service.teams[k]), turn_of(service.teams[k], serum)))
  if best is some(index) {
    return service.send(index, network.leg(trail, service.teams[index].home), sled_index)
  }

  fetch_serum(edit service, serum, trail, network, routes)
  false
}

// If no team that lives where it stands could ever take it, and no visitor will be able to, the
// best team for it comes from the next cabin.
fn fetch_serum(edit service: Service, serum: Sled, id: TrailId, network: Network, routes: Routes) {
  proved require network.carries(service.teams) and network.houses(service)
  claim network.carries(service.teams) and network.houses(service)
  claim service.now == old service.now and service.keeps_rests_of(old service)
  claim service.adds_no_hold_to(old service) and service.waiting == old service.waiting

  trail = network.trail(id)
  has_own_team =
    service.teams.any(team => team.home == serum.at and could_ever_take(team, serum, trail))
  if has_own_team { return }
  if service.teams.any(team => is_coming_for_serum(team, service, routes)) { return }

  next_cabin = trail.other_end(serum.at)
  fetchers = positions(service.teams, team => {
    team.home == next_cabin and team.is_fresh() and could_ever_take(team, serum, trail)
  })

  index = fetchers.max_by(k => rank_for_serum(service.teams[k])) else return
  _ = service.send_light(index, network.leg(id, next_cabin))
}

// The best team for serum is the largest, and on a tie a held one.
fn rank_for_serum(team: Team) -> (Int, Bool) { (team.dogs, team.is_held) }

// Whether serum is standing where the team is heading or resting, and could go back behind it.
fn is_coming_for_serum(team: Team, service: Service, routes: Routes) -> Bool {
  serum = service.waiting.first_where(sled => sled.is_serum) else return false
  team.could_take_home(serum) and team.leg()?.trail == routes.trail_for(serum)
}

// ## Choosing a team for either

// The positions of the teams that could leave with the sled at once.
fn ready_to_take(sled: Sled, trail: TrailId, teams: [Team], network: Network) -> List<Size> {
  positions(teams, team => {
    team.cabin() == sled.at and team.can_set_out(network.leg(trail, team.home), sled)
  })
}

// Whether a team lives at either end of a trail and could take the sled along it, once it's rested
// and released. If none could, waiting won't help.
pub fn could_ever_take(team: Team, sled: Sled, trail: Trail) -> Bool {
  trail.touches(team.home)
    and sled.brought_by != team.id
    and is_within_reach(trail.miles, team.dogs, sled.bags)
}

// A visitor that's going that way anyway comes first, and then the team that has been idle longest.
fn turn_of(team: Team, sled: Sled) -> (Bool, Int) { (team.home != sled.at, team.idle_for) }

fn positions(teams: [Team], is_wanted: fn(Team) -> Bool) -> List<Size> {
  claim every index in result { index < teams.size and is_wanted(teams[index]) }
  claim every index in 0..teams.size {
    if is_wanted(teams[index]) { result.has(index) }
  }

  var found = List<Size>()
  for index, team in teams {
    if is_wanted(team) { found.push(index) }
  }

  found
}

// ## What the claims say

spec fn could_send(sled: Sled, teams: [Team], network: Network, routes: Routes) -> Bool {
  trail = routes.trail_for(sled) else return false
  any team in teams { team.can_set_out(network.leg(trail, team.home), sled) }
}

// Of the teams that could have taken the serum, none is larger than the one that has it, or as
// large and held while that one wasn't.
spec fn has_gone_to_the_largest(
  serum: Sled,
  teams: [Team],
  before: [Team],
  network: Network,
  routes: Routes,
) -> Bool {
  trail = routes.trail_for(serum) else return false
  teams.size == before.size and any k in 0..teams.size {
    teams[k].load == serum and every rival in before {
      if rival.can_set_out(network.leg(trail, rival.home), serum) {
        rival.dogs < before[k].dogs
          or (rival.dogs == before[k].dogs and (before[k].is_held or not rival.is_held))
      }
    }
  }
}
