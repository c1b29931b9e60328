// Why mail can't move until someone steps in. A cabin's label, a sled's card, the advice and the
// postmaster all ask here, so they agree.
import ../land/network { TrailId }
import ../rules/sled { CabinId, Sled }
import ../rules/team { Team }
import ../world { World }
import ./dispatcher

pub type Holdup =
  // It has no way to its town.
  | stranded
  // No team at either end of its next trail could take it.
  | stuck(TrailId)
  // Only held teams could take it, and this is one of them.
  | on_hold(Team)

// It's none for a sled that only has to wait its turn. Of the held teams that could take it, one
// that lives where it stands is named if there's one.
pub fn of_sled(sled: Sled, world: World) -> Holdup? {
  id = world.routes.trail_for(sled) else return :stranded
  trail = world.network.trail(id)
  var held: read Team? = none
  for team in world.service.teams {
    if not dispatcher.could_ever_take(team, sled, trail) { continue }
    if sled.is_serum or not team.is_held { return none }
    if held is none or team.home == sled.at { held = team }
  }

  if held is some(team) { :on_hold(team) } else { :stuck(id) }
}

// The worst in a cabin's yard, where stranded is worse than stuck, and stuck than on hold. On a
// tie, it's that of the sled that came first.
pub fn worst_at(cabin: CabinId, world: World) -> Holdup? {
  var stuck: Holdup? = none, on_hold: Holdup? = none
  for sled in world.service.waiting {
    if sled.at != cabin { continue }
    holdup = of_sled(sled, world) else continue
    match holdup {
      :stranded => return holdup
      :stuck(_) => if stuck is none { stuck = holdup }
      :on_hold(_) => if on_hold is none { on_hold = holdup }
    }
  }

  if stuck is none { on_hold } else { stuck }
}
