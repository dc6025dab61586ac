// Draws the night as it is now.
import browser
import graphics { Frame, Texture }
import shading { black, exp, gray, transparent, vec2 }
import ../flight/sky { Burst, Sky }
import ./embers { Ember, Embers }
import ./flames
import ./glow { Glow }
import ./heavens
import ./lake
import ./land
import ./lens { Lens }
import ./smoke { Smoke }

// What lingers after the sky has finished with it.
pub type Scene { embers: Embers, smoke: Smoke, bursts: List<Burst> }

pub fn Scene.new() -> Scene { Scene { embers: Embers(), smoke: Smoke(), bursts: [] } }

pub fn Scene.take_in(edit self, fresh: [Ember], bursts: [Burst], sky: Sky) {
  @embers.add(fresh, sky.now)
  @smoke.add(fresh, sky)
  @bursts.extend(bursts)
  @bursts.retain(burst => sky.now - burst.born < flames.flash_ticks)
}

pub fn Scene.draw(self, canvas: HTMLCanvasElement, sky: Sky) {
  graphics.resize_to_display(canvas, most_pixels: 2_600_000)
  var frame = Frame.new(canvas)
  view = Lens(frame.width, frame.height)
  above = @above_the_shore(edit frame, view, sky)
  frame.render_to_screen(
    black,
    (edit pass) => lake.draw(edit pass, above, view, sky.seconds(), sky.blown),
  )
}

fn Scene.above_the_shore(self, edit frame: Frame, view: Lens, sky: Sky) -> Texture {
  lights = @lights(edit frame, view, sky)
  shine = Glow.new(edit frame, lights)
  haze = @smoke.thickness(edit frame, view, sky)
  (seconds, blown) = (sky.seconds(), sky.blown)
  frame.render_to_texture(frame.width, frame.height, transparent, (edit pass) => {
    pass.camera = view.camera
    pass.fill(pixel => {
      (at, uv) = (pixel.position_2d(), pixel.uv)
      clear =
        heavens.dusk(at) + heavens.stars(at, seconds, view.pixel) + heavens.moon(at, view.pixel)
      vapor = heavens.dusk(at) * 1.2 + gray(0.01) + shine.wash.sample(uv).rgb() * 0.8
      thickness = heavens.cloud(at - vec2(blown * 0.3, 0)) * 0.5 + haze.sample(uv).r
      overhead = vapor.mix(clear, exp(-thickness))
      land.over(overhead, at, shine.on_ground(uv), view.pixel)
        + lights.sample(uv).rgb()
        + shine.halo(uv)
    })
  })
}

fn Scene.lights(self, edit frame: Frame, view: Lens, sky: Sky) -> Texture {
  frame.render_to_texture(frame.width, frame.height, transparent, (edit pass) => {
    pass.camera = view.camera
    @embers.draw(edit pass, view, sky.now)
    flames.draw(edit pass, flames.all(sky, @bursts), view)
  })
}
