// A small picture of a shell's packing.
import ../draw/ink
import ../rules/recipe { Pigment }
import ../rules/shell { Piece, Shell }

pub view Thumbnail(packing: Shell) {
  <svg class="thumbnail" viewBox="-1120 -1120 2240 2240" aria-hidden="true">
    for pigment in Pigment.all {
      <path d={disks(packing, pigment)} fill={ink.swatch(pigment)}/>
    }
  </svg>
}

// One path draws all the pieces of a color, so that a page full of thumbnails stays light.
fn disks(packing: Shell, pigment: Pigment) -> Text {
  packing.pieces.filter(piece => first_color(piece) == pigment).map(disk).join("")
}

fn disk(piece: Piece) -> Text {
  radius = piece.radius() + 14
  "M{piece.at.x} {piece.at.y - radius}a{radius} {radius} 0 1 0 1 0z"
}

fn first_color(piece: Piece) -> Pigment {
  match piece.filling {
    :pellet(made_of) => made_of.outer
    :shell(inner, _) => first_color(inner.pieces.first() else return :silver)
  }
}
