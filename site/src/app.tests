import test_tabs { open_tab }
import ./looking { brightest_near, is_red, level, look, open_page, sky_color, tap_sky }

with test_tabs

test "a shell climbs to where the sky was tapped, and a packed heart opens into a heart" {
  set_time_limit(3m)
  tab = open_page()
  tap_sky(tab, 80.0, 30.0)
  look(tab, after: 800ms)
  expect level(brightest_near(tab, 80.0, 43.0)) > 200

  look(tab, after: 1600ms)
  (tip, notch) = (brightest_near(tab, 80.4, 46.8), brightest_near(tab, 80.4, 21.0))
  expect is_red(tip) and is_red(notch)

  // A heart that was upside down would have its lobes here.
  expect level(sky_color(tab, 68.0, 42.0)) < 110 and level(sky_color(tab, 93.0, 42.0)) < 110
}

test "a browser without WebGPU is told so" {
  expect open_tab("/").is_visible("This page needs a browser that has WebGPU.")
}

test "the moon, the dusk, the mountain and the town are in their places" {
  set_time_limit(3m)
  tab = open_page()
  look(tab)
  expect level(sky_color(tab, 144.2, 11.8)) > 180
  expect level(sky_color(tab, 80.0, 68.0)) > level(sky_color(tab, 80.0, 8.0)) + 25
  expect level(sky_color(tab, 42.0, 62.0)) > level(sky_color(tab, 42.0, 70.0)) + 5
  expect level(sky_color(tab, 131.0, 71.0)) < level(sky_color(tab, 138.0, 71.0)) - 25

  street = List.filled_by(12, k => sky_color(tab, 48.4 + F64(k) * 0.8, 81.6))
  expect street.any(color => color.r > 150 and color.b < 120)
}

test "the lake mirrors a burst" {
  set_time_limit(3m)
  tab = open_page()
  tap_sky(tab, 40.0, 30.0)
  look(tab, after: 2200ms)
  (under, beside) = (brightest_near(tab, 40.0, 94.0), brightest_near(tab, 100.0, 94.0))
  expect under.r > beside.r + 80
}

test "lanterns and boats float on the lake" {
  set_time_limit(3m)
  tab = open_page()
  look(tab)
  expect sky_color(tab, 102.6, 95.8).r > 150

  // These are a passenger's back and the boat's lamp.
  expect level(sky_color(tab, 69.8, 93.9)) < 18
  expect sky_color(tab, 77.1, 91.7).r > 150
}

test "smoke hangs where a burst has been" {
  set_time_limit(3m)
  tab = open_page()
  look(tab)
  before = List.filled_by(9, k => sky_color(tab, 40.0 + F64(k) * 3.5, 32.0).r)
  tap_sky(tab, 50.0, 30.0)
  look(tab, after: 6500ms)
  after = List.filled_by(9, k => sky_color(tab, 40.0 + F64(k) * 3.5, 32.0).r)
  expect after.sum() > before.sum() + 25
}
