// A sled of mail, which is packed in one town and stays packed until it reaches another.
import json { Json }

pub type CabinId = Int
pub type TeamId = Int

pub const most_bags = 6
pub type Bags = Int where 0 <= it <= most_bags

// `at` is the cabin where it stands, or the last one that it left. `brought_by` is the team that
// pulled it there, and `arrived_at` is when it came or was posted there. `ticks_hauled` is how much
// of its journey it has spent behind dogs.
pub data Sled {
  id: Int,
  from: CabinId,
  to: CabinId,
  bags: Bags,
  at: CabinId,
  posted_at: Int = 0,
  arrived_at: Int = 0,
  brought_by: TeamId? = none,
  ticks_hauled: Int = 0,
  is_serum: Bool = false,
}

Sled is Json

// A team that's running light has no sled, and so no bags.
pub fn bags_on(load: Sled?) -> Bags { load?.bags else 0 }

// Whether they're the same sled, packed and addressed in the same way, wherever each has got to.
pub spec fn is_same_mail(load: Sled?, other: Sled?) -> Bool {
  (load?.id, load?.bags, load?.posted_at) == (other?.id, other?.bags, other?.posted_at)
    and (load?.from, load?.to, load?.is_serum) == (other?.from, other?.to, other?.is_serum)
}
