// Draws a frame, from the ground up.
import browser
import gpu { Buffer }
import graphics { Fragment, Frame, RenderPass, Texture }
import shading { Camera2d, Rgb, black, transparent }
import ../land/network { Network }
import ./air { Plume }
import ./dusk { Dusk }
import ./figure { Figure }
import ./ground
import ./lamps { Lamp }
import ./markings { Markings }
import ./stage { Stage }
import ./tracks { Laid, Track }
import ./trees { Tree }

// All that's kept on the GPU. If the browser takes that away, a new Painter is made. `revision` is
// that of the network for which the trees were felled.
pub type Painter {
  chart: Texture,
  wild_trees: List<Tree>,
  trees: Buffer<Tree>,
  tracks: Laid,
  flakes: Buffer<u32>,
  revision: Int = -1,
}

pub fn Painter.new() -> Painter {
  wild_trees = trees.wild()
  Painter {
    chart: ground.draw_chart(),
    trees: Buffer.of(wild_trees),
    wild_trees,
    tracks: Laid(),
    flakes: Buffer.filled_by(air.flake_count, k => u32.wrap(k)),
  }
}

// Another valley has other trails, and none of this one's tracks.
pub fn Painter.start_again(edit self) { (@tracks, @revision) = (Laid(), -1) }

pub fn Painter.follow(edit self, network: Network, fresh_tracks: [Track]) {
  @tracks.add(fresh_tracks)
  if @revision == network.revision { return }
  @revision = network.revision
  @trees = Buffer.of(trees.left_standing(@wild_trees, network))
}

// What lights one frame: the sky, and a picture of the lamplight that falls on the ground.
data Lighting { dusk: Dusk, view: Camera2d, pools: Texture }

fn Lighting.lamplight(self, pixel: Fragment) -> Rgb {
  @pools.sample((pixel.position_2d() - @view.top_left) / @view.size).rgb()
}

pub fn Painter.draw(self, canvas: HTMLCanvasElement, stage: Stage, view: Camera2d, time: F32) {
  var frame = Frame(canvas)
  (lamps, figures) = (Buffer.of(stage.lamps), Buffer.of(stage.figures))
  pools = frame.render_to_texture(
    frame.width / 4 + 1,
    frame.height / 4 + 1,
    transparent,
    (edit pass) => {
      pass.camera = view
      pass.draw_quads(
        lamps,
        :screen,
        lamp => lamp.pool_quad(),
        (pixel, lamp) => lamp.light_at(pixel.uv),
      )
    },
  )

  lighting = Lighting { dusk: Dusk(time, view.size.y / F32(frame.height)), view, pools }
  frame.render_to_screen(black, (edit pass) => {
    pass.camera = view
    @draw_ground(edit pass, lighting)
    draw_markings(edit pass, stage.on_snow, lighting.dusk)
    @draw_shadows(edit pass, figures, lighting.dusk)
    @draw_standing(edit pass, figures, lighting)
    @draw_air(edit pass, lamps, Buffer.of(stage.plumes), lighting)
    draw_markings(edit pass, stage.on_top, lighting.dusk)
  })
}

fn Painter.draw_ground(self, edit pass: RenderPass, lighting: Lighting) {
  pass.fill(
    pixel => ground.color_at(pixel.position_2d(), @chart, lighting.lamplight(pixel), lighting.dusk)
  )
  pass.draw_quads(
    @tracks.pieces,
    :premultiplied,
    track => track.quad(lighting.dusk),
    (pixel, track) => track.color_at(
      pixel.uv,
      pixel.position_2d(),
      lighting.lamplight(pixel),
      lighting.dusk,
    ),
  )
}

fn draw_markings(edit pass: RenderPass, markings: Markings, dusk: Dusk) {
  pass.draw_quads(
    Buffer.of(markings.rings),
    :alpha,
    ring => ring.quad(),
    (pixel, ring) => ring.color_at(pixel.position_2d(), dusk),
  )
  pass.draw_quads(
    Buffer.of(markings.strokes),
    :alpha,
    stroke => stroke.quad(dusk),
    (pixel, stroke) => stroke.color_at(pixel.uv, dusk),
  )
}

fn Painter.draw_shadows(self, edit pass: RenderPass, figures: Buffer<Figure>, dusk: Dusk) {
  pass.draw_quads(
    @trees,
    :multiply,
    tree => tree.shadow_quad(),
    (pixel, _) => dusk.shadow(trees.shadow_at(pixel.uv) * 0.6),
  )
  pass.draw_quads(
    figures,
    :multiply,
    item => item.shadow_quad(),
    (pixel, _) => dusk.shadow(figure.shadow_at(pixel.uv)),
  )
}

// The trees can all go first, since any that would stand in front of a figure has been felled.
fn Painter.draw_standing(self, edit pass: RenderPass, figures: Buffer<Figure>, lighting: Lighting) {
  pass.draw_quads(
    @trees,
    :alpha,
    tree => tree.quad(),
    (pixel, tree) => tree.color_at(pixel.position_2d(), lighting.lamplight(pixel), lighting.dusk),
  )
  pass.draw_quads(
    figures,
    :premultiplied,
    item => item.quad(),
    (pixel, item) => item.color_at(pixel.position_2d(), lighting.lamplight(pixel), lighting.dusk),
  )
}

fn Painter.draw_air(
  self,
  edit pass: RenderPass,
  lamps: Buffer<Lamp>,
  plumes: Buffer<Plume>,
  lighting: Lighting,
) {
  (dusk, view) = (lighting.dusk, lighting.view)
  pass.draw_quads(
    plumes,
    :alpha,
    plume => plume.quad(),
    (pixel, plume) => plume.color_at(pixel.position_2d(), dusk),
  )
  pass.draw_quads(
    @flakes,
    :alpha,
    number => air.flake_quad(number, view, dusk.time),
    (pixel, _) => air.flake_color(pixel.uv, lighting.lamplight(pixel), dusk),
  )
  pass.draw_quads(
    lamps,
    :screen,
    lamp => lamp.halo_quad(),
    (pixel, lamp) => lamp.light_at(pixel.uv),
  )
}
