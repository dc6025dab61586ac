import extra/undo { History }
import ../packing/opening_night
import ../rules/shell { Shell }
import ../rules/show { Design, max_cues, rack_size }
import ../testing/slots
import ./sky { News }

test "each cue bursts once, on time and where it was aimed" (cues: List<Cue>) {
  played = with_empty_shells(cues[..min(cues.size, max_cues)])
  var leader = Conductor {}, sky = Sky(), news = News {}
  while not leader.is_over(sky) {
    leader.step(played, edit sky)
    sky.step(3, edit news)
  }

  expect news.bursts.size == played.cues.size
  for k, cue in played.cues.sorted_by(cue => cue.tick) {
    expect news.bursts[k].born == cue.tick + 96
    expect (news.bursts[k].at - stage.place_of(cue.aim)).length() < 0.01
  }
}

test "a show of more than the sky can hold waits, and loses nothing" {
  bouquets =
    List.filled_by(16, k => Cue { tick: k, slot: slots.bouquet, aim: Aim { x: 80, y: 30 } })
  played = Show { ..opening_night.new_show(), cues: bouquets }
  var leader = Conductor {}, sky = Sky()
  while not leader.is_over(sky) {
    var news = News {}
    leader.step(played, edit sky)
    sky.step(0, edit news)
  }

  expect sky.now > length_ticks
  expect sky.stars.shed == 16 * (24_192 + 96)
}

type Soon = Int where 0 <= it < 4

type Step =
  | play
  | seek(Soon)
  | record
  | add(Soon)
  | move(index: u8, to: Soon)
  | remove(index: u8)
  | undo
  | redo

fn with_empty_shells(cues: [Cue]) -> Show {
  Show { rack: List.filled(rack_size, Design { name: "Empty", shell: Shell() }), cues }
}

// Plays one tick, and returns where its shells were aimed.
fn aims_fired(edit leader: Conductor, played: Show) -> List<Aim> {
  var sky = Sky(), news = News {}
  leader.step(played, edit sky)
  while not sky.is_empty() { sky.step(0, edit news) }
  news.bursts.map(burst => stage.nearest_aim(burst.at))
}

// Each cue has an `aim.x` of its own, by which the model knows it through every edit.
test "a tick fires each of its cues but those recorded since the playhead last went back" (
  steps: List<Step>,
) {
  var leader = Conductor(), played = with_empty_shells([])
  var history = History<Show>.new(max_steps: 100), gone_up = List<u8>()
  for k, step in steps[..min(steps.size, max_cues)] + List.filled(4, Step.play) {
    (before, aim) = (copy played, Aim { x: u8(k + 4), y: 30 })
    match step {
      :play => {
        due = played.cues.filter(cue => cue.tick == leader.tick and not gone_up.has(cue.aim.x))
        expect aims_fired(edit leader, played) == due.map(cue => cue.aim)
      }
      :seek(tick) => {
        if tick < leader.tick { gone_up.clear() }
        leader.seek(tick, played)
      }
      :record => {
        gone_up.push(aim.x)
        leader.record(edit played, 0, aim)
      }
      :add(tick) => played.cues.push(Cue { tick, slot: 0, aim })
      :move(index, tick) => if edit played.cues.get(index % 3) is some(cue) {
        cue = Cue { ..cue, tick, aim: Aim { x: cue.aim.x, y: 20 + index % 2 } }
      }
      :remove(index) => if index % 3 < played.cues.size { _ = played.cues.remove(index % 3) }
      :undo => _ = history.undo(edit played)
      :redo => _ = history.redo(edit played)
    }

    if step is not :undo | :redo and played != before { history.record(before) }
    leader.follow(played)
  }
}

test "a cue that's just like a recorded one still fires once, whatever becomes of that" {
  twin = Cue { tick: 0, slot: 0, aim: Aim { x: 80, y: 30 } }
  aside = Cue { ..twin, aim: Aim { x: 40, y: 30 } }
  edits: List<List<List<Cue>>> = [
    [],
    [[twin]],
    [[twin], [twin, twin]],
    [[twin, aside]],
    [[twin, aside], [twin, twin]],
    [[], [twin, twin]],
  ]

  var leader = Conductor(), played = with_empty_shells([twin])
  leader.record(edit played, 0, twin.aim)
  for cues in each(edits) {
    played.cues = cues
    leader.follow(played)
  }

  expect aims_fired(edit leader, played) == [twin.aim]
}

test "a move on from a shell that's recorded at 0 s skips nothing, and a move back repeats it" {
  var leader = Conductor(), played = with_empty_shells([])
  leader.record(edit played, 0, Aim { x: 80, y: 30 })
  leader.seek(60, played)
  expect not leader.has_passed_cue
  leader.seek(0, played)
  expect leader.has_passed_cue and aims_fired(edit leader, played).size == 1
}

// An empty shell sheds just the 96 sparks of its comet.
test "a run is whole if it passed no cue, and its poster has just the sparks that were fired in it" {
  played = with_empty_shells([Cue { tick: 0, slot: 0, aim: Aim { x: 80, y: 30 } }])
  var leader = Conductor(), sky = Sky()
  leader.step(played, edit sky)
  leader.start_over(edit sky)
  expect not leader.is_whole(sky, 0) and not leader.is_whole(sky, 96)

  leader.step(played, edit sky)
  for sparks in [0, 95, 96, 97, 192] { expect leader.is_whole(sky, sparks) == (sparks == 96) }
  leader.seek(0, played)
  expect not leader.is_whole(sky, 96)
}
