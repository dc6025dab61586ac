// Draws the night as it is now.
import browser
import graphics { Frame, Texture }
import shading { Rgb, Vec2, black, gray, transparent, vec2 }
import ../flight/sky { Burst, News, Sky }
import ./embers { Embers }
import ./flames
import ./glow { Glow }
import ./heavens
import ./ink
import ./lake
import ./land
import ./lens { Lens }

// What lingers after the sky has finished with it.
pub type Scene { embers: Embers, bursts: List<Burst> }

pub fn Scene.new() -> Scene { Scene { embers: Embers(), bursts: [] } }

pub fn Scene.take_in(edit self, news: News, night: Sky) {
  @embers.add(embers.from_sparks(news.sparks, night.wind), night.now)
  @bursts.extend(news.bursts)
  @bursts.retain(burst => night.now - burst.born < 60)
}

pub fn Scene.draw(self, canvas: HTMLCanvasElement, night: Sky) {
  graphics.resize_to_display(canvas, most_pixels: 2_600_000)
  var frame = Frame.new(canvas)
  view = Lens(frame.width, frame.height)
  lights = frame.render_to_texture(frame.width, frame.height, transparent, (edit pass) => {
    pass.camera = view.camera
    @embers.draw(edit pass, view, night.now)
    flames.draw(edit pass, flames.all(night, @bursts), view)
  })

  shine = Glow.new(edit frame, lights)
  seconds = night.seconds()
  above = frame.render_to_texture(frame.width, frame.height, transparent, (edit pass) => {
    pass.camera = view.camera
    pass.fill(pixel => {
      backdrop(pixel.position_2d(), view, shine, seconds)
        + lights.sample(pixel.uv).rgb()
        + shine.halo(pixel.uv)
    })
  })

  frame.render_to_screen(black, (edit pass) => {
    pass.camera = view.camera
    pass.fill(pixel => ink.develop(lake.under(above, view, pixel.position_2d(), seconds)))
  })
}

fn backdrop(at: Vec2, view: Lens, shine: Glow, seconds: F32) -> Rgb {
  clear = heavens.dusk(at) + heavens.stars(at, seconds, view.pixel) + heavens.moon(at, view.pixel)
  cloudy = heavens.dusk(at) * 1.3 + gray(0.004) + shine.wash.sample(view.uv(at)).rgb() * 0.2
  overhead = clear.mix(cloudy, heavens.cloud(at - vec2(seconds * 0.3, 0)))
  land.over(overhead, at, shine.on_ground(view.uv(at)), view.pixel)
}
