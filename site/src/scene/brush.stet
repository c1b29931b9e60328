// Paints one pixel of a small picture that's made of simple shapes, each over the last.
import shading { Rgb, Rgba, Vec2, saturate, smoothstep, transparent, vec2 }

// `at` is the pixel's place, measured from the foot of the thing that's being painted, and `pixel`
// is its width in the same units. `color` is premultiplied.
pub data Brush { at: Vec2, pixel: F32, light: Rgb, color: Rgba = transparent }

// `distance` is how far the pixel is outside the shape.
pub fn Brush.glow(edit self, distance: F32, color: Rgb) {
  @color = @color.mix(color.opaque(), smoothstep(@pixel * 0.6, @pixel * -0.6, distance))
}

// The same for a shape that gives no light of its own.
pub fn Brush.paint(edit self, distance: F32, color: Rgb) { @glow(distance, color * @light) }

pub fn Brush.disc(self, center: Vec2, radius: F32) -> F32 { (@at - center).length() - radius }

pub fn Brush.oval(self, center: Vec2, radii: Vec2) -> F32 {
  (((@at - center) / radii).length() - 1) * min(radii.x, radii.y)
}

pub fn Brush.box(self, center: Vec2, half_size: Vec2) -> F32 {
  beyond = (@at - center).abs() - half_size
  beyond.max(Vec2.zero()).length() + min(max(beyond.x, beyond.y), 0)
}

// A line with round ends, whose radius changes evenly along it.
pub fn Brush.limb(self, start: Vec2, end: Vec2, start_radius: F32, end_radius: F32) -> F32 {
  along = saturate((@at - start).dot(end - start) / max((end - start).length_squared(), 0.0001))
  (@at - start.mix(end, along)).length() - (start_radius + (end_radius - start_radius) * along)
}

pub fn Brush.line(self, start: Vec2, end: Vec2, radius: F32) -> F32 {
  @limb(start, end, radius, radius)
}

// A triangle that points up, and is twice `half_width` wide at its base.
pub fn Brush.peak(self, tip: Vec2, half_width: F32, height: F32) -> F32 {
  from_tip = vec2((@at.x - tip.x).abs(), @at.y - tip.y)
  max(from_tip.dot(vec2(height, -half_width).normalize_or_zero()), from_tip.y - height)
}
