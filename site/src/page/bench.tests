import test_tabs { css }
import ../looking { bench_color, is_red, level, look, open_page }

with test_tabs

test "the bench shows the chosen shell's casing, pellets, dividers and nested shells" {
  set_time_limit(5m)
  tab = open_page()
  look(tab)
  expect bench_color(tab, -1045, 0).r > 120
  expect is_red(bench_color(tab, 22, 808))
  expect level(bench_color(tab, 0, -808)) < 80

  tab.click("Wheel")
  look(tab)
  expect bench_color(tab, -485, 0).g > 150

  // The first sixth of the wheel is lit by the charge, and the last is in the dividers' shadow.
  expect bench_color(tab, 325, -563).r > bench_color(tab, -325, -563).r + 12

  tab.click("Bouquet")
  look(tab)
  expect bench_color(tab, -163, -790).r > 120
  expect tab.texts(css(".contents")) == ["249 pieces · mass 24,192"]
}
