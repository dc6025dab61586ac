import ../rules/shell { Shell }
import ../rules/show { Aim, Cue, Design, max_cues, rack_size }
import ../packing/opening_night
import ./sky { News }

test "each cue bursts once, on time and where it was aimed" (cues: List<Cue>) {
  played = Show {
    rack: List.filled(rack_size, Design { name: "Empty", shell: Shell() }),
    cues: cues[..min(cues.size, max_cues)],
  }

  var leader = Conductor {}, air = Sky(), news = News {}
  while not leader.is_over(air) {
    leader.step(played, edit air)
    air.step(3, edit news)
  }

  expect news.bursts.size == played.cues.size
  for k, cue in played.cues.sorted_by(cue => cue.tick) {
    expect news.bursts[k].born == cue.tick + 96
    expect (news.bursts[k].at - stage.place_of(cue.aim)).length() < 0.01
  }
}

test "a show of more than the sky can hold waits, and loses nothing" {
  bouquets = List.filled_by(16, k => Cue { tick: k, slot: 10, aim: Aim { x: 80, y: 30 } })
  played = Show { ..opening_night.new_show(), cues: bouquets }
  var leader = Conductor {}, air = Sky()
  while not leader.is_over(air) {
    var news = News {}
    leader.step(played, edit air)
    air.step(0, edit news)
  }

  expect air.now > length_ticks
  expect air.stars.shed == 16 * (24_192 + 96)
}
