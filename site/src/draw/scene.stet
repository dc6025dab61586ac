// Draws the night as it is now.
import browser
import graphics { Frame, Texture }
import shading { black, transparent }
import ../flight/sky { Burst, News, Sky }
import ./embers { Embers }
import ./flames
import ./glow { Glow }
import ./ink
import ./lens { Lens }

// What lingers after the sky has finished with it.
pub type Scene { embers: Embers, bursts: List<Burst> }

pub fn Scene.new() -> Scene { Scene { embers: Embers(), bursts: [] } }

pub fn Scene.take_in(edit self, news: News, night: Sky) {
  @embers.add(embers.from_sparks(news.sparks, night.wind), night.now)
  @bursts.extend(news.bursts)
  @bursts.retain(burst => night.now - burst.born < 60)
}

pub fn Scene.draw(self, canvas: HTMLCanvasElement, night: Sky) {
  graphics.resize_to_display(canvas, most_pixels: 2_600_000)
  var frame = Frame.new(canvas)
  view = Lens(frame.width, frame.height)
  lights = frame.render_to_texture(frame.width, frame.height, transparent, (edit pass) => {
    pass.camera = view.camera
    @embers.draw(edit pass, view, night.now)
    flames.draw(edit pass, flames.all(night, @bursts), view)
  })

  shine = Glow.new(edit frame, lights)
  frame.render_to_screen(black, (edit pass) => {
    pass.fill(pixel => ink.develop(lights.sample(pixel.uv).rgb() + shine.halo(pixel.uv)))
  })
}
