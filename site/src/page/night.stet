// The state of the sky.
import shading { Vec2, vec2 }
import ../flight/sky { News, Sky }
import ./studio

pub var air = Sky()

// A tap is ignored while the sky is too full, or shells would go on rising long after the last one.
pub fn fire(aim: Vec2) {
  if not @air.is_backed_up() { @air.fire(studio.design.shell, aim) }
}

pub fn fire_overhead() { fire(vec2(80, 32)) }

pub fn advance(ticks: Int) -> News {
  var news = News {}
  for _ in 0..ticks { @air.step(1, edit news) }
  news
}
