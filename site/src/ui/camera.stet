// The part of the valley that the window shows.
import shading { Camera2d, Vec2, vec2 }
import extra/gestures { Motion, Placement }
import ../land/terrain
import ../scene/sky

const most_pixels_to_a_mile = 34.0

// `width` and `height` are the window's, in CSS pixels.
pub type Camera { pub readonly width: F64, pub readonly height: F64, place: Placement }

// It opens on the first three towns, with the sky above them.
pub fn Camera.new(width: F64, height: F64) -> Camera {
  scale = height / 150
  left = min(112 - width / scale / 2, 62)
  var camera = Camera { width, height, place: Placement { x: -left * scale, y: 40 * scale, scale } }
  camera.keep_in_bounds()
  camera
}

pub fn Camera.resize(edit self, width: F64, height: F64) {
  (@width, @height) = (width, height)
  @keep_in_bounds()
}

pub fn Camera.follow(edit self, motion: Motion) {
  @place.follow(
    motion,
    min_scale: @least_scale(),
    max_scale: max(most_pixels_to_a_mile, @least_scale()),
  )
  @keep_in_bounds()
}

// Closes this share of the gap between a place and the middle of the window.
pub fn Camera.drift_toward(edit self, at: Vec2, share: F64) {
  (x, y) = @pixel_of(at)
  @follow(Motion { x, y, dx: (@width / 2 - x) * share, dy: (@height / 2 - y) * share })
}

// Pans no farther than it must to bring a place near the middle, clear of the panels round the
// edge.
pub fn Camera.bring_into_view(edit self, at: Vec2) {
  (x, y) = @pixel_of(at)
  dx = x.clamp(@width * 0.25, @width * 0.65) - x
  dy = y.clamp(@height * 0.25, @height * 0.65) - y
  @follow(Motion { x, y, dx, dy })
}

pub fn Camera.can_zoom_in(self) -> Bool { @place.scale < most_pixels_to_a_mile }

pub fn Camera.can_zoom_out(self) -> Bool { @place != @showing_all() }

// Zooms about the middle of the window. All the way out, it shows every town that it can.
pub fn Camera.zoom(edit self, scale: F64) {
  @follow(Motion { x: @width / 2, y: @height / 2, scale })
  if @place.scale <= @least_scale() { @place = @showing_all() }
}

// It gives up sky to put the apron behind the panels, but keeps the northern towns' names in sight.
fn Camera.showing_all(self) -> Placement {
  scale = @least_scale()
  Placement { x: @place.x, y: max(@height - F64(terrain.drawn_size.y) * scale, 4 * scale), scale }
}

// At this scale, the valley and its sky just cover the window.
fn Camera.least_scale(self) -> F64 {
  max(@width / F64(terrain.size.x), @height / F64(terrain.drawn_size.y + sky.height))
}

// However far it's zoomed in, the apron fills no more of the window than it does when it's out.
fn Camera.keep_in_bounds(edit self) {
  scale = max(@place.scale, @least_scale())
  depth = F64(terrain.size.y) * scale + F64(terrain.apron) * @least_scale()
  @place = Placement {
    x: min(max(@place.x, @width - F64(terrain.size.x) * scale), 0),
    y: min(max(@place.y, @height - depth), F64(sky.height) * scale),
    scale,
  }
}

pub fn Camera.place_under(self, x: F64, y: F64) -> Vec2 {
  (east, south) = @place.point_under(x, y)
  vec2(F32(east), F32(south))
}

pub fn Camera.pixel_of(self, at: Vec2) -> (F64, F64) {
  (@place.x + F64(at.x) * @place.scale, @place.y + F64(at.y) * @place.scale)
}

pub fn Camera.shown(self) -> Camera2d {
  top_left = @place_under(0, 0)
  Camera2d { top_left, size: @place_under(@width, @height) - top_left }
}
