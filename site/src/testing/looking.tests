// Looking at the page's pictures.
import test_tabs { BrowserTab, TestColor, css, wait }
import ./steps { in_sky, on_bench }

// Lets some time pass, and draws its last frame.
pub fn look(tab: BrowserTab, after: Duration = 100ms) {
  wait(after - 100ms)
  tab.set_gpu_drawing(true)
  wait(100ms)
  tab.set_gpu_drawing(false)
}

pub fn sky_color(tab: BrowserTab, x: F64, y: F64) -> TestColor {
  (left, top) = in_sky(tab, x, y)
  tab.color_at(css("#sky"), left, top)
}

pub fn bench_color(tab: BrowserTab, x: Int, y: Int) -> TestColor {
  (left, top) = on_bench(tab, x, y)
  tab.color_at(css("#bench"), left, top)
}

// The pixels on a short upright line through a place on the stage.
pub fn colors_near(tab: BrowserTab, x: F64, y: F64) -> List<TestColor> {
  (left, top) = in_sky(tab, x, y)
  List.filled_by(7, k => tab.color_at(css("#sky"), left, top + F64(k - 3)))
}

// The middle of a flame is nearly white, so this averages all of its bright pixels. It's black if
// there's no flame.
pub fn flame_near(tab: BrowserTab, x: F64, y: F64) -> TestColor {
  bright = colors_near(tab, x, y).filter(color => level(color) > 150)
  count = max(bright.size, 1)
  TestColor {
    r: bright.sum(color => color.r) / count,
    g: bright.sum(color => color.g) / count,
    b: bright.sum(color => color.b) / count,
  }
}

pub fn level(color: TestColor) -> Int { max(color.r, max(color.g, color.b)) }

pub fn is_red(color: TestColor) -> Bool { color.r > 150 and color.r > max(color.g, color.b) + 30 }

pub fn is_green(color: TestColor) -> Bool { is_red(TestColor { ..color, r: color.g, g: color.r }) }

pub fn is_blue(color: TestColor) -> Bool { is_red(TestColor { ..color, r: color.b, b: color.r }) }
