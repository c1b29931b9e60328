// Which trail a sled should take next, from each cabin toward each town.
import ../land/network { Network, Trail, TrailId }
import ../rules/sled { CabinId, Sled, most_bags }
import ../rules/team { Team, is_within_reach }

// These are in miles. A trail that has no team to work it is a last resort.
const cost_of_changing_teams = 8
const cost_of_having_no_team = 1000

pub type Routes { next_trails: Map<(CabinId, CabinId), TrailId> = Map() }

pub fn Routes.new(network: Network, teams: [Team], towns: [CabinId]) -> Routes {
  claim result.fit(network)

  var routes = Routes {}, costs = Map<TrailId, Int>()
  for id, trail in network.trails {
    if trail.is_closing { continue }
    penalty = if is_worked(trail, teams) { 0 } else { cost_of_having_no_team }
    costs[id] = trail.miles + cost_of_changing_teams + penalty
  }

  for town in towns { routes.add_ways_to(town, network, costs) }
  routes
}

// Whether a team at either end could pull a full sled along the trail.
pub fn is_worked(trail: Trail, teams: [Team]) -> Bool {
  teams.any(team => trail.touches(team.home) and is_within_reach(trail.miles, team.dogs, most_bags))
}

// Spreads outward from the town, and looks again at any cabin for which it finds a cheaper way.
fn Routes.add_ways_to(edit self, town: CabinId, network: Network, costs: Map<TrailId, Int>) {
  proved require @fit(network)
  claim @fit(network)

  var cheapest = Map<CabinId, Int>(), pending = Deque<(CabinId, Int)>()
  cheapest[town] = 0
  pending.push_back((town, 0))
  while pending.pop_front() is some((cabin, so_far)) {
    // Mail may leave a cabin that's closing, but none is sent through it.
    if network.cabin(cabin).is_closing { continue }
    for id, cost in costs {
      if not network.trail(id).touches(cabin) { continue }
      neighbor = network.trail(id).other_end(cabin)
      if cheapest.get(neighbor) is some(known) and known <= so_far + cost { continue }
      cheapest[neighbor] = so_far + cost
      @next_trails[(neighbor, town)] = id
      pending.push_back((neighbor, so_far + cost))
    }
  }
}

pub fn Routes.next_trail(self, from: CabinId, town: CabinId) -> TrailId? {
  @next_trails.get((from, town))
}

pub fn Routes.trail_for(self, sled: Sled) -> TrailId? { @next_trail(sled.at, sled.to) }

// Each way on from a cabin is by a trail that touches it. That stays true of a trail that has gone.
pub spec fn Routes.fit(self, network: Network) -> Bool {
  every journey, trail in @next_trails { network.has_had_trail(trail, journey.0) }
}
