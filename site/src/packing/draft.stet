// A stroke that's under way, in a copy of the shell. The copy is only for showing, since the real
// shell may change before the stroke ends.
import shading { Vec2 }
import ../rules/shell { Holders, Shell }
import ./tools { Kit, Stroke }

// `from` is where the stroke began, `via` is where a brush has been since, and `shell` has what the
// brush has done so far.
pub type Draft {
  pub readonly kit: Kit,
  pub readonly shell: Shell,
  pub readonly holders: Holders,
  pub readonly from: Vec2,
  via: List<Vec2> = [],
}

pub fn Draft.new(take kit: Kit, take shell: Shell, holders: Holders, from: Vec2) -> Draft {
  Draft { kit, shell, holders, from }
}

// Where the part of the stroke that isn't in `shell` begins.
pub fn Draft.reached(self) -> Vec2 { @via.last() else @from }

pub fn Draft.move_to(edit self, at: Vec2) {
  if not @kit.tool.is_brush() { return }
  @kit.apply(edit @shell, Stroke { from: @reached(), to: at }, holders: @holders)
  @via.push(at)
}

pub fn Draft.whole_stroke(self, to: Vec2) -> Stroke { Stroke { from: @from, via: @via, to } }
