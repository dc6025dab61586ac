import test_tabs { css, open_tab, role, wait }
import ./testing/looking {
  bench_color, colors_near, flame_near, is_blue, is_green, is_red, level, look, sky_color,
}
import ./testing/pages { open_page }
import ./testing/steps { click_each, drag_on_bench, tap_sky }

with test_tabs

test "a shell climbs to where the sky was tapped, and a packed heart opens into a heart" {
  set_time_limit(20m)
  tab = open_page()
  tap_sky(tab, 80.0, 30.0)
  look(tab, after: 800ms)
  expect level(flame_near(tab, 80.0, 43.0)) > 200

  look(tab, after: 1600ms)
  (tip, notch) = (flame_near(tab, 80.4, 46.8), flame_near(tab, 80.4, 21.0))
  expect is_red(tip) and is_red(notch)
  expect level(sky_color(tab, 80.4, 48.5)) < 110

  // A heart that was upside down would have its lobes here.
  expect level(sky_color(tab, 68.0, 42.0)) < 110 and level(sky_color(tab, 93.0, 42.0)) < 110
}

test "a browser without WebGPU is told so" {
  expect open_tab("/").is_visible("This page needs a browser that has WebGPU.")
}

test "the moon, the dusk, the mountain and the town are in their places" {
  set_time_limit(20m)
  tab = open_page()
  look(tab)
  expect level(sky_color(tab, 144.2, 11.8)) > 180
  expect level(sky_color(tab, 80.0, 68.0)) > level(sky_color(tab, 80.0, 8.0)) + 25
  expect level(sky_color(tab, 42.0, 62.0)) > level(sky_color(tab, 42.0, 70.0)) + 5
  expect level(sky_color(tab, 131.0, 71.0)) < level(sky_color(tab, 138.0, 71.0)) - 25

  street = List.filled_by(12, k => sky_color(tab, 48.4 + F64(k) * 0.8, 81.6))
  expect street.any(color => color.r > 150 and color.b < 120)
}

test "the lake mirrors a burst" {
  set_time_limit(20m)
  tab = open_page()
  tap_sky(tab, 40.0, 30.0)
  look(tab, after: 2200ms)
  (under, beside) = (flame_near(tab, 40.0, 94.0), flame_near(tab, 100.0, 94.0))
  expect under.r > beside.r + 80
}

test "lanterns and boats float on the lake" {
  set_time_limit(20m)
  tab = open_page()
  look(tab)
  expect sky_color(tab, 102.6, 95.8).r > 150

  // These are a passenger's back and the boat's lamp.
  expect level(sky_color(tab, 69.8, 93.9)) < 18
  expect sky_color(tab, 77.1, 91.7).r > 150
}

test "smoke hangs where a burst has been" {
  set_time_limit(20m)
  tab = open_page()
  look(tab)
  before = List.filled_by(9, k => sky_color(tab, 40.0 + F64(k) * 3.5, 32.0).r)
  tap_sky(tab, 50.0, 30.0)
  look(tab, after: 6500ms)
  after = List.filled_by(9, k => sky_color(tab, 40.0 + F64(k) * 3.5, 32.0).r)
  expect after.sum() > before.sum() + 25
}

test "a pellet flies out from where it was packed, trails sparks, and shows each layer in turn" {
  set_time_limit(20m)
  tab = open_page()
  click_each(tab, ["Your own", "Outer red", "Middle green", "Core blue", "single"])

  drag_on_bench(tab, (900, 0), (900, 0))
  tab.type("Wind", "0")
  tap_sky(tab, 80.0, 30.0)

  look(tab, after: 2100ms)
  expect is_red(flame_near(tab, 93.5, 30.4))
  expect level(flame_near(tab, 66.5, 30.4)) < 90

  look(tab, after: 600ms)
  expect is_green(flame_near(tab, 100.6, 31.5))

  // The sparks that it shed earlier are still red.
  expect colors_near(tab, 97.0, 31.0).any(trail => trail.r > 90 and trail.r > trail.g + 30)

  look(tab, after: 800ms)
  expect is_blue(flame_near(tab, 103.5, 33.4))
}

test "every kind of spark lingers after its pellet has burned out" {
  set_time_limit(20m)
  tab = open_page()
  tab.type("Wind", "0")
  click_each(tab, ["Middle red", "Core red"])
  for k, tail in ["clean", "glitter", "willow", "crackle"] {
    tab.click("Empty")
    tab.click(tail)
    drag_on_bench(tab, (0, 0), (0, 0))
    tap_sky(tab, 35.0 + F64(k) * 30.0, 30.0)
  }

  look(tab, after: 4100ms)
  expect tab.is_visible("Mass 960 = 960 sparks + 0 left")

  // A shell that rose on a slant is still moving sideways when it bursts.
  for x in [33.4, 64.45, 95.55, 126.6] {
    expect colors_near(tab, x, 34.5).any(spark => spark.r > spark.g + 60)
  }
}

test "a nested shell flies out with its fuse alight, flashes, and opens a flower of its own" {
  set_time_limit(20m)
  tab = open_page()
  tab.click("Bouquet")
  tap_sky(tab, 80.0, 30.0)
  look(tab, after: 2s)
  expect level(flame_near(tab, 80.15, 18.0)) > 150
  expect level(sky_color(tab, 81.0, 14.8)) < 110

  look(tab, after: 200ms)
  expect level(sky_color(tab, 81.0, 14.8)) > 230

  look(tab, after: 500ms)
  expect is_red(flame_near(tab, 80.7, 6.1))
}

test "the wind carries a burst aside" {
  set_time_limit(20m)
  tab = open_page()
  tab.type("Wind", "-8")
  tap_sky(tab, 80.0, 30.0)
  look(tab, after: 3s)
  expect is_red(flame_near(tab, 72.6, 51.2))
  expect not is_red(flame_near(tab, 80.5, 51.2))
}

test "the night goes on after the browser takes the GPU away" {
  set_time_limit(20m)
  tab = open_page()
  tap_sky(tab, 80.0, 30.0)
  wait(2s)
  tab.lose_gpu(missing_for: 1s)
  look(tab, after: 8s)
  expect level(sky_color(tab, 144.2, 11.8)) > 180
  expect tab.is_visible("Mass 14,208 = 14,208 sparks + 0 left")
}

test "the sky can fill the window, and the bench is drawn again when it comes back" {
  set_time_limit(20m)
  tab = open_page()
  tab.click("Just watch")
  sky = tab.bounding_box(css("#sky"))
  expect (sky.width, sky.height) == (1100.0, 720.0)

  tab.click("Back to the bench")
  look(tab)
  expect is_red(bench_color(tab, 22, 808))
}

test "the page fits a phone" {
  set_time_limit(20m)
  tab = open_tab("/")
  tab.resize(360, 740)
  expect not tab.overflows_horizontally(css("html"))
}

// There the sky stays at the top, and the rest scrolls under it.
test "in a narrow window, no control is behind the sky while it has the focus" {
  set_time_limit(20m)
  tab = open_tab("/")
  tab.resize(390, 700)
  tab.focus("Time in the show")
  for _ in 0..100 {
    tab.press("shift+tab")
    if tab.count(css(".outlook :focus")) > 0 { continue }
    expect tab.bounding_box(css(":focus")).y + 1.0 >= tab.bounding_box(css("#sky")).height
    if tab.is_focused(role(:button, "Help")) { break }
  }

  expect tab.is_focused(role(:button, "Help"))
}
