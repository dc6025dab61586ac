// Draws a shell that's cut in half, to show its packing.
import browser
import gpu
import graphics { Frame, RenderPass }
import shading {
  Camera2d, Quad, Rgb, Rgba, Vec2, exp, noise, rgb, sin, smoothstep, srgb, vec2, white,
}
import ../packing/tools { scoop_reach }
import ../rules/selection { Area, card_reach }
import ../rules/shell { Piece, Shell }
import ../rules/spot { Divider, casing_radius }
import ./ink
import ./lens { soft_dot }
import ./shapes { cover, segment }

// How far the picture reaches from the shell's center.
pub const reach = 1120.0

const tabletop = srgb(0x0d0e1a)
const paper = rgb(0.42, 0.22, 0.085)
const powder = rgb(0.012, 0.008, 0.009)
const fire = rgb(1, 0.36, 0.08)

// The outside of a casing, where the inside has a radius of 1.
const wall = 1.09

data Casing { at: Vec2, radius: F32 }
data Card { from: Vec2, to: Vec2, half_width: F32 }
data Bead { at: Vec2, radius: F32, outer: Rgb, middle: Rgb, core: Rgb }

// Everything to draw, with the contents of nested shells shrunk into place.
data Parts { casings: List<Casing> = [], cards: List<Card> = [], beads: List<Bead> = [] }

fn parts_of(pieces: [Piece], dividers: [Divider], shift: Vec2 = vec2(0, 0)) -> Parts {
  var parts = Parts {}
  parts.add(pieces, dividers, shift, 1)
  parts
}

fn Parts.add(edit self, pieces: [Piece], dividers: [Divider], center: Vec2, scale: F32) {
  for divider in dividers { @cards.push(card(divider, center, scale)) }
  for piece in pieces {
    (at, radius) = (center + piece.at.to_vec2() * scale, F32(piece.radius()) * scale)
    match piece.filling {
      :pellet(made_of) => {
        (outer, middle, core) =
          (ink.light(made_of.outer), ink.light(made_of.middle), ink.light(made_of.core))
        @beads.push(Bead { at, radius, outer, middle, core })
      }
      :shell(inner, _) => {
        @casings.push(Casing { at, radius: radius / wall })
        @add(inner.pieces, inner.dividers, at, radius / wall / F32(casing_radius))
      }
    }
  }
}

fn card(divider: Divider, center: Vec2, scale: F32) -> Card {
  Card {
    from: center + divider.from.to_vec2() * scale,
    to: center + divider.to.to_vec2() * scale,
    half_width: F32(card_reach) * scale,
  }
}

// A bright line that runs all around a stroke, `radius` away from it.
pub data Mark { from: Vec2, to: Vec2, radius: F32, color: Rgb = white }

// A pellet's ring stands clear of it, so that even a silver outer layer shows inside the white.
pub fn marks_of(pieces: [Piece], dividers: [Divider], color: Rgb = white) -> List<Mark> {
  pieces.map(it => Mark {
    from: it.at.to_vec2(),
    to: it.at.to_vec2(),
    radius: F32(it.radius()) + if it.filling is :pellet(_) { 11 } else { 4 },
    color,
  }) + dividers.map(it => Mark { from: it.from.to_vec2(), to: it.to.to_vec2(), radius: 26, color })
}

fn sides_of(box: Area) -> List<Mark> {
  (left, top, right, bottom) = (F32(box.left), F32(box.top), F32(box.right), F32(box.bottom))
  corners = [vec2(left, top), vec2(right, top), vec2(right, bottom), vec2(left, bottom)]
  List.filled_by(4, k => Mark { from: corners[k], to: corners[(k + 1) % 4], radius: 0 })
}

// What the tool in hand is about to do, which is drawn faintly, and the marks that go over it all.
// The pieces, dividers and marks are drawn `shift` away from their own places. `ringed` has the
// pellets that no mark may cover, not even a neighbor's.
pub data Sketch {
  pieces: List<Piece> = [],
  dividers: List<Divider> = [],
  scoops: List<Vec2> = [],
  marks: List<Mark> = [],
  ringed: List<Piece> = [],
  shift: Vec2 = vec2(0, 0),
}

// Shows what's selected.
pub fn selecting(pieces: [Piece], dividers: [Divider], box: Area? = none) -> Sketch {
  Sketch {
    marks: marks_of(pieces, dividers) + if box is some(area) { sides_of(area) } else { [] },
    ringed: pieces.filter(piece => piece.filling is :pellet(_)),
  }
}

pub fn draw(canvas: HTMLCanvasElement, packing: Shell, sketch: Sketch, seconds: F32) {
  graphics.resize_to_display(canvas)
  frame = Frame.new(canvas)
  edge = 2 * reach / F32(frame.width)
  frame.render_to_screen(tabletop, (edit pass) => {
    pass.camera = Camera2d { top_left: vec2(-reach, -reach), size: vec2(reach, reach) * 2 }
    draw_casings(edit pass, [Casing { at: vec2(0, 0), radius: F32(casing_radius) }], 1, edge)
    draw_firelight(edit pass, packing.dividers, seconds)
    parts_of(packing.pieces, packing.dividers).draw(edit pass, 1, edge, seconds)
    parts_of(sketch.pieces, sketch.dividers, shift: sketch.shift)
      .draw(edit pass, 0.4, edge, seconds)
    draw_scoops(edit pass, sketch.scoops, edge)
    if not sketch.marks.is_empty() { draw_marks(edit pass, sketch.marks, sketch.shift, edge) }
    if not sketch.ringed.is_empty() {
      draw_ringed(edit pass, parts_of(sketch.ringed, []).beads, edge, seconds)
    }
  })
}

// The line has a dark border, so that it shows against a pellet of any color.
fn draw_marks(edit pass: RenderPass, marks: [Mark], shift: Vec2, edge: F32) {
  pass.draw_quads(
    gpu.Buffer.of(marks),
    :alpha,
    mark => Quad.stroke(mark.from + shift, mark.to + shift, mark.radius + 16 + edge),
    (pixel, mark) => {
      distance = (segment(pixel.position_2d() - shift, mark.from, mark.to) - mark.radius).abs()
      (mark.color * cover(distance - 6, edge)).with_alpha(cover(distance - 14, edge))
    },
  )
}

// These go over the marks, without the glow that would tint them.
fn draw_ringed(edit pass: RenderPass, beads: [Bead], edge: F32, seconds: F32) {
  pass.draw_quads(
    gpu.Buffer.of(beads),
    :premultiplied,
    bead => Quad.square(bead.at, bead.radius + edge),
    (pixel, bead) => bead.color_at(pixel.position_2d(), 0, edge, seconds),
  )
}

fn draw_scoops(edit pass: RenderPass, scoops: [Vec2], edge: F32) {
  radius = F32(scoop_reach)
  pass.draw_quads(
    gpu.Buffer.of(scoops),
    :alpha,
    center => Quad.square(center, radius + edge),
    (pixel, center) => white.with_alpha(
      cover((pixel.position_2d() - center).length() - radius, edge) * 0.15
    ),
  )
}

fn Parts.draw(self, edit pass: RenderPass, opacity: F32, edge: F32, seconds: F32) {
  draw_casings(edit pass, @casings, opacity, edge)
  pass.draw_quads(
    gpu.Buffer.of(@cards),
    :alpha,
    strip => Quad.stroke(strip.from, strip.to, strip.half_width + edge),
    (pixel, strip) => {
      distance = segment(pixel.position_2d(), strip.from, strip.to) - strip.half_width
      rgb(0.75, 0.56, 0.33).with_alpha(cover(distance, edge) * opacity)
    },
  )
  pass.draw_quads(
    gpu.Buffer.of(@beads),
    :premultiplied,
    bead => Quad.square(bead.at, bead.radius * 2.4 + edge),
    (pixel, bead) => bead.color_at(pixel.position_2d(), soft_dot(pixel.uv), edge, seconds)
      * opacity,
  )
}

fn Bead.color_at(self, at: Vec2, glow: F32, edge: F32, seconds: F32) -> Rgba {
  distance = (at - @at).length()
  layers = @outer
    .mix(@middle, cover(distance - @radius * 0.66, edge))
    .mix(@core, cover(distance - @radius * 0.34, edge))
  rounding = 1.5 - (at - @at).dot(vec2(0.3, 0.4)) / @radius
  pulse = 1 + sin(seconds * 1.8 - @at.length() * 0.005) * 0.25
  solid = cover(distance - @radius * 0.96, edge)
  (@outer * (glow * 0.14 * pulse)).mix(ink.develop(layers * (rounding * pulse)), solid)
    .with_alpha(solid)
}

// A casing is many layers of pasted paper, filled with grains of black powder.
fn draw_casings(edit pass: RenderPass, casings: [Casing], opacity: F32, edge: F32) {
  pass.draw_quads(
    gpu.Buffer.of(casings),
    :alpha,
    casing => Quad.square(casing.at, casing.radius * wall + edge),
    (pixel, casing) => {
      at = (pixel.position_2d() - casing.at) / casing.radius
      plies = 0.8 + sin(at.length() * 230 + noise(at * 7) * 4) * 0.2 - at.dot(vec2(0.2, 0.3))
      grains = powder * (0.3 + noise(at * 45) * 1.4)
      color = (paper * plies).mix(grains, cover(at.length() - 1, edge / casing.radius))
      color.with_alpha(cover(at.length() - wall, edge / casing.radius) * opacity)
    },
  )
}

// The charge glows and the dividers cast shadows, which shows what will catch fire late.
fn draw_firelight(edit pass: RenderPass, dividers: [Divider], seconds: F32) {
  cards = dividers.map(divider => card(divider, vec2(0, 0), 1 / F32(casing_radius)))
  pass.fill_with_alpha(:add, pixel => {
    at = pixel.position_2d() / F32(casing_radius)
    var light = (exp(at.length() * -2) * 0.11 + 0.015) * (0.5 + noise(at * 45))
    for strip in cards {
      if strip.shades(at) { light *= 0.35 }
    }

    charge = exp(at.length() * -26) * (1.8 + noise(vec2(seconds * 5, 0)))
    (fire * (light + charge)).with_alpha(smoothstep(1, 0.93, at.length()))
  })
}

fn Card.shades(self, at: Vec2) -> Bool {
  span = @to - @from
  at.cross(@from) * at.cross(@to) <= 0 and span.cross(@from) * span.cross(at - @from) > 0
}
