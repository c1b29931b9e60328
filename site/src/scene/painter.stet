// Draws a frame, from the ground up.
import browser
import graphics { Frame, Texture }
import shading { Camera2d, black }
import ./dusk { Dusk }
import ./ground

// All that's kept on the GPU. If the browser takes that away, a new Painter is made.
pub type Painter { chart: Texture }

pub fn Painter.new() -> Painter { Painter { chart: ground.draw_chart() } }

pub fn Painter.draw(edit self, canvas: HTMLCanvasElement, view: Camera2d, time: F32) {
  frame = Frame(canvas)
  dusk = Dusk(time, view.size.y / F32(frame.height))
  frame.render_to_screen(black, (edit pass) => {
    pass.camera = view
    pass.fill(pixel => ground.color_at(pixel.position_2d(), @chart, black, dusk))
  })
}
