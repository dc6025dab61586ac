import test_tabs { open_tab }
import ./looking { brightest_near, is_red, level, look, open_page, sky_color, tap_sky }

with test_tabs

test "a shell climbs to where the sky was tapped, and a packed heart opens into a heart" {
  tab = open_page()
  tap_sky(tab, 80.0, 30.0)
  look(tab, after: 800ms)
  expect level(brightest_near(tab, 80.0, 43.0)) > 200

  look(tab, after: 1600ms)
  (tip, notch) = (brightest_near(tab, 80.4, 45.2), brightest_near(tab, 80.4, 21.8))
  expect is_red(tip) and is_red(notch)

  // A heart that was upside down would have its lobes here.
  expect level(sky_color(tab, 68.0, 42.0)) < 110 and level(sky_color(tab, 93.0, 42.0)) < 110
}

test "a browser without WebGPU is told so" {
  expect open_tab("/").is_visible("This page needs a browser that has WebGPU.")
}
