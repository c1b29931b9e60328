// The page's one camera.
import shading { Vec2 }
import extra/gestures { Motion }
import ./camera { Camera }

pub var camera = Camera(1200, 750)

var has_been_fitted = false

pub fn fit(width: F64, height: F64) {
  if not @has_been_fitted {
    (@camera, @has_been_fitted) = (Camera(width, height), true)
  } else if (width, height) != (@camera.width, @camera.height) {
    @camera.resize(width, height)
  }
}

// Goes back to the view that the page opens on.
pub fn reset() { @camera = Camera(@camera.width, @camera.height) }

pub fn follow(motion: Motion) { @camera.follow(motion) }

pub fn zoom(scale: F64) { @camera.zoom(scale) }

pub fn bring_into_view(at: Vec2) { @camera.bring_into_view(at) }

pub fn drift_toward(at: Vec2, share: F64) { @camera.drift_toward(at, share) }
