import json
import ../packing/designs
import ../packing/opening_night
import ../packing/tools { Kit, Stroke, Symmetry, Tool }
import ../testing/slots
import ./recipe { Recipe }

const violet = Spot(778, -137)
const quarters = [Spot(0, -600), Spot(600, 0), Spot(0, 600), Spot(-600, 0)]

// "Your own" holds four bouquets.
fn crowded_show() -> Show {
  var made = opening_night.new_show()
  for at in quarters {
    made.rack[slots.your_own].shell.pack(Piece { at, filling: :shell(designs.bouquet(), :long) })
  }

  made
}

test "a place finds only a shell whose center is just there" {
  made = crowded_show()
  deepest = Place { slot: slots.your_own, trail: [quarters[1], violet] }
  expect deepest.shell_in(made) == designs.floret(:violet)
  expect deepest.holders_in(made) == Holders { count: 2, load: 976 }
  expect Place { slot: slots.bouquet, trail: [each(Spot(778, -136), Spot(0, -420))] }.shell_in(made)
    is none
}

test "a new packing goes in one shell, and not in its twins or the rack shell that it came from" {
  var made = crowded_show()
  expect Place { slot: slots.your_own, trail: [quarters[1], violet] }.put(
    edit made,
    designs.smile(),
  )
  for k, at in quarters {
    for piece in designs.bouquet().pieces {
      :shell(inner, _) = piece.filling else continue
      expected = if k == 1 and piece.at == violet { designs.smile() } else { inner }
      expect Place { slot: slots.your_own, trail: [at, piece.at] }.shell_in(made) == expected
    }
  }

  expect made.rack[slots.your_own].shell.load == 976 + designs.smile().load
  expect made.rack[..slots.your_own] == opening_night.new_show().rack[..slots.your_own]
}

test "a packing that would make the outermost shell too full or too deep isn't put in" {
  var made = crowded_show()
  two_deep = designs.packed([[Piece { at: violet, filling: :shell(Shell(), :long) }]])
  expect not Place { slot: slots.your_own, trail: [quarters[1], violet] }.put(edit made, two_deep)
  expect not Place { slot: slots.your_own, trail: [quarters[1]] }.put(
    edit made,
    made.rack[slots.your_own].shell,
  )
  expect made == crowded_show()
  expect Place { slot: slots.your_own, trail: [quarters[1], violet] }.put(
    edit made,
    designs.ghost_wheel(),
  )
  expect not Place { slot: slots.your_own, trail: [quarters[2], violet] }.put(
    edit made,
    designs.heart(),
  )
}

type Depth = Int where 0 <= it <= 2
type Edits = List<(Depth, Tool, Symmetry, Slot, Spot, Spot)> where it.size <= 6

test "whatever a tool does at any depth can be put back, and the show is read as it was saved" (
  edits: Edits,
) {
  var made = crowded_show()
  for (depth, tool, symmetry, slot, from, to) in edits {
    place = Place { slot: slots.your_own, trail: [quarters[1], violet][..depth] }
    var packing = place.shell_in(made) else continue
    kit = Kit {
      tool,
      symmetry,
      recipe: Recipe(:red, :red, :red, weight: :light),
      nested: made.rack[slot].shell,
      fuse: :short,
    }

    stroke = Stroke { from: from.to_vec2(), to: to.to_vec2() }
    kit.apply(edit packing, stroke, holders: place.holders_in(made) else panic("it's there"))
    expect place.put(edit made, packing) and place.shell_in(made) == packing
  }

  expect made.rack[slots.your_own].shell.load <= 1200
    and made.rack[slots.your_own].shell.depth() <= 3
  expect json.try_decode<Shell>(json.encode_deep(made.rack[slots.your_own].shell))
    == made.rack[slots.your_own].shell
}

test "a copy's name is cut to 16 characters, and not bytes" {
  expect name_of_copy("Butterfly") == "Butterfly copy"
  expect name_of_copy("Butterfly copy") == "Butterfly copy c"
  expect name_of_copy("Sixteen letters!") == "Sixteen letters!"
  expect name_of_copy("Étoile d'été 🎆") == "Étoile d'été 🎆 c"
}
