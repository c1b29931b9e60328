// The timed runs that serum makes from Port Ansel, and how each is judged.
import json { Json }
import ../land/towns { Town }
import ../rules/sled { Sled }
import ../world { ticks_per_second }

pub const depot = Town.ansel

// The limits are in seconds.
pub table Run  | town: Town    | on_time: Int | gold: Int {
  ravensby     | :ravensby     | 45           | 35
  tamarack     | :tamarack     | 42           | 30
  coldfoot     | :coldfoot     | 30           | 26
  kettle_creek | :kettle_creek | 70           | 50
  wolverine    | :wolverine    | 110          | 90
  last_chance  | :last_chance  | 110          | 75
}

pub Run is Json

pub table Verdict | words: Str {
  gold            | "gold"
  on_time         | "on time"
  late            | "late"
}

pub type SendRefusal = already_out | no_route

// The run that a sled is making, if it's serum.
pub fn run_of(sled: Sled) -> Run? {
  if not sled.is_serum { return none }
  Run.all.first_where(run => run.town.cabin() == sled.to)
}

// What its clock reads at this tick.
pub fn seconds_out(serum: Sled, now: Int) -> Int {
  claim (result - 1) * ticks_per_second < now - serum.posted_at <= result * ticks_per_second

  (now - serum.posted_at).ceil_div(ticks_per_second)
}

pub fn Run.verdict(self, seconds: Int) -> Verdict {
  claim (result == :gold) == (seconds <= @gold) and (result == :late) == (seconds > @on_time)

  if seconds <= @gold { return :gold }
  if seconds <= @on_time { :on_time } else { :late }
}
