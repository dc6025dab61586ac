// The color of each pigment, and how light becomes a picture.
import shading { Rgb, exp, rgb, white }
import ../rules/recipe { Pigment }

pub table light(pigment: Pigment) -> Rgb {
  :red    => rgb(1.3, 0.035, 0.045)
  :orange => rgb(1.2, 0.24, 0.02)
  :gold   => rgb(1, 0.55, 0.1)
  :green  => rgb(0.1, 0.9, 0.1)
  :aqua   => rgb(0.03, 0.75, 0.85)
  :blue   => rgb(0.06, 0.2, 1.6)
  :violet => rgb(0.5, 0.09, 1.4)
  :pink   => rgb(1.2, 0.15, 0.55)
  :silver => rgb(0.7, 0.74, 0.82)
}

pub table swatch(pigment: Pigment) -> Literal {
  :red    => "#ff4048"
  :orange => "#ff8a2a"
  :gold   => "#ffcd5c"
  :green  => "#58e65c"
  :aqua   => "#38dcec"
  :blue   => "#4a72ff"
  :violet => "#a658ff"
  :pink   => "#ff6cbc"
  :silver => "#e4e9f4"
}

pub fn peak(color: Rgb) -> F32 { max(color.r, max(color.g, color.b)) }

// Squeezes any amount of light into what a screen can show. It keeps the hue, and only the very
// brightest light burns out to white.
pub fn develop(color: Rgb) -> Rgb {
  strength = max(peak(color), 0.00001)
  (color * ((1 - exp(-strength)) / strength)).mix(white, 1 - exp(-strength * strength * 0.012))
}
