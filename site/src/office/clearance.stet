// Nothing is taken off the map while a dog or a sled still depends on it.
import ../land/network { Network, TrailId }
import ../rules/service { Service }
import ../rules/sled { CabinId }

// Whether no mail is at a cabin or on its way in, so that its teams have no more to do.
pub fn is_clear_of_mail(cabin: CabinId, service: Service) -> Bool {
  not service.waiting.any(sled => sled.at == cabin)
    and not service.teams.any(team => team.load is not none and team.cabin() == cabin)
}

// Removes whatever is closing and is now clear.
pub fn sweep(edit network: Network, service: Service) {
  proved require network.carries(service.teams) and network.houses(service)
  claim network.carries(service.teams) and network.houses(service)
  claim every id: CabinId {
    if (old network).is_open(id) { network.is_open(id) }
  }

  for id in network.trails.keys() {
    if network.trail(id).is_closing and is_trail_clear(id, service) { network.remove_trail(id) }
  }

  for id in network.cabins.keys() {
    if network.cabin(id).is_closing and is_cabin_clear(id, service) { network.remove_cabin(id) }
  }
}

fn is_trail_clear(trail: TrailId, service: Service) -> Bool {
  not service.teams.any(team => team.leg()?.trail == trail)
}

fn is_cabin_clear(cabin: CabinId, service: Service) -> Bool {
  is_clear_of_mail(cabin, service)
    and not service.teams.any(team => team.home == cabin or team.leg()?.far_end == cabin)
}
