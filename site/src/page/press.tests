import test_tabs { BrowserTab, css }
import ../looking { click_each, drag_on_bench, on_bench, open_phone, saved_show, slide_finger }
import ../packing/opening_night

with test_tabs

const bouquet = "Bouquet at 18.6 s"

fn slide_mouse(tab: BrowserTab, target: Str, from: (F64, F64), offsets: [(F64, F64)]) {
  tab.point_at(target, from.0, from.1)
  tab.pointer_down()
  for (across, down) in offsets { tab.point_at(target, from.0 + across, from.1 + down) }
  tab.pointer_up()
}

test "a tap that wobbles chooses a cue without moving it, and a drag moves it" {
  set_time_limit(20m)
  tab = open_phone()
  for pixels in [2.0, 7.0] {
    tab.click("Wheel at 12.2 s")
    slide_finger(tab, bouquet, (14.0, 14.0), [(pixels, 0.0)])
    slide_finger(tab, css(".marker"), (30.0, 30.0), [(pixels, 0.0)])
    expect tab.attribute(bouquet, "aria-pressed") == "true" and tab.is_disabled("Undo")
  }

  slide_mouse(tab, bouquet, (17.0, 17.0), [(2.0, 0.0)])
  expect saved_show(tab) == opening_night.new_show() and tab.is_disabled("Undo")

  slide_finger(tab, bouquet, (17.0, 17.0), [(20.0, 0.0)])
  expect tab.is_visible("Bouquet at 20.8 s")
  tab.click("Undo")
  expect saved_show(tab) == opening_night.new_show() and tab.is_disabled("Undo")
}

test "a tap that wobbles packs no divider, and a drag packs two" {
  set_time_limit(20m)
  tab = open_phone()
  click_each(tab, ["Your own", "Divider", "mirror"])
  tab.scroll_by(css("#sky"), 0.0, -2000.0)
  slide_finger(tab, css("#bench"), on_bench(tab, 0, -100), [(2.0, 0.0)])
  expect saved_show(tab) == opening_night.new_show() and tab.is_disabled("Undo")

  (from, to) = (on_bench(tab, 100, -200), on_bench(tab, 400, -200))
  slide_finger(tab, css("#bench"), from, [(to.0 - from.0, 0.0)])
  expect saved_show(tab).rack[11].shell.dividers.size == 2
}
