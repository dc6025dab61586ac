import json
import test_tabs { css, open_tab }
import ../rules/recipe { Recipe }
import ../rules/shell { Piece }
import ../rules/spot { Spot }

with test_tabs

test "the show is still there after a reload" {
  tab = open_tab("/")
  tab.click("Empty")
  tab.reload()
  expect tab.texts(css(".contents")) == ["0 pieces · mass 0"]
  tab.click("Bouquet")
  expect tab.texts(css(".contents")) == ["249 pieces · mass 24,192"]
}

test "two tabs keep each other's changes, and neither can undo the other's" {
  (first, second) = (open_tab("/"), open_tab("/"))
  first.click("Empty")
  second.click("Peony")
  second.click("Empty")
  expect first.is_disabled("Undo")
  for name in ["Heart", "Peony"] {
    first.click(name)
    expect first.texts(css(".contents")) == ["0 pieces · mass 0"]
  }
}

test "a saved shell with a pellet outside its casing isn't read" {
  var packing = Shell()
  packing.pack(Piece { at: Spot(900, 0), filling: :pellet(Recipe(:red, :red, :red)) })
  text = json.encode_deep(packing)
  expect json.try_decode<Shell>(text) == packing
  expect json.try_decode<Shell>(text.replace("900", "990")) is none
}
