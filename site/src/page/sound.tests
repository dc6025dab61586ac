import shading { vec2 }
import test_tabs { wait }
import ../flight/sky { Burst }
import ../testing/pages { open_page }
import ../testing/steps { click_each }

fn burst_of(power: F32) -> Burst { Burst { at: vec2(40, 30), power, born: 0 } }

test "a large burst is deeper, longer and louder than a small one" {
  [large, small] =
    bangs(News { bursts: [burst_of(1), burst_of(0.4)] }) else panic("there should be two")
  expect large.pitch < small.pitch and large.length > small.length and large.volume > small.volume
}

test "a volley is heard as three bangs" {
  expect bangs(News { bursts: List.filled(20, burst_of(1)) }).size == 3
}

test "a crackling shell plays to its end with the sound on" with test_tabs {
  set_time_limit(20m)
  tab = open_page()
  click_each(tab, ["Turn sound on", "Peony", "Fire"])
  wait(5s)
  expect tab.is_visible("Turn sound off")
  expect tab.browser_messages().is_empty()
}
