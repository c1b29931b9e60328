// The trail that's being drawn, whether by the pointer or by the keys.
import shading { Vec2 }
import ../rules/sled { CabinId }
import ./session
import ./sketch { Sketch }

pub var line: Sketch? = none

pub live plan = @line.map(it => it.plan(session.valley.world.network))

pub fn begin(from: CabinId, at: Vec2) { @line = Sketch(from, at) }

pub fn extend(to: Vec2) {
  if edit @line is some(it) { it.extend(to) }
}

pub fn aim(at: Vec2) {
  if edit @line is some(it) { it.aim(at) }
}

// Returns the line, if there was one.
pub fn stop() -> ignorable Sketch? { @line.take() }
