// The cues that stand for shells that have gone up already, since they were fired by hand. A cue is
// known only by what it says, so this follows each change of the timeline to keep track of them.
import ../rules/show { Cue }

// `removed` are those that have left the timeline, which Undo or Redo may bring back.
pub type Recording {
  pub readonly cues: List<Cue> = [],
  removed: List<Cue> = [],
  timeline: List<Cue> = [],
}

pub fn Recording.new() -> Recording { Recording {} }

// `timeline` has the new cue on it.
pub fn Recording.add(edit self, cue: Cue, timeline: [Cue]) {
  @cues.push(cue)
  @timeline = timeline
}

// Where a recorded cue has a twin, it's the recorded one that's taken to have changed.
pub fn Recording.follow(edit self, timeline: [Cue]) {
  gone = without_one_of_each(@timeline, timeline)
  come = without_one_of_each(timeline, @timeline)
  if as_move(gone, come) is some((from, to)) {
    if @cues.find(from) is some(index) { @cues[index] = to }
  } else {
    transfer(gone, edit @cues, edit @removed)
    transfer(come, edit @removed, edit @cues)
  }

  @timeline = timeline
}

// A change doesn't say what it did. So if just one cue has gone and just one has come, and both
// fire the same slot, they're taken for one cue that was retimed or aimed anew.
fn as_move(gone: [Cue], come: [Cue]) -> (Cue, Cue)? {
  ([from], [to]) = (gone, come) else return none
  if from.slot == to.slot { (from, to) } else { none }
}

fn transfer(wanted: [Cue], edit from: List<Cue>, edit to: List<Cue>) {
  for cue in wanted {
    if from.find(cue) is some(index) { to.push(from.remove(index)) }
  }
}

// Each of `taken` takes out one cue that's just like it, if there's one left.
pub fn without_one_of_each(cues: [Cue], taken: [Cue]) -> List<Cue> {
  claim every cue: Cue {
    result.count(it => it == cue)
      == max(0, cues.count(it => it == cue) - taken.count(it => it == cue))
  }

  claim if taken.is_empty() { result == cues }

  var rest: List<Cue> = cues
  for cue in taken {
    if rest.find(cue) is some(index) { _ = rest.remove(index) }
  }

  rest
}
