import test_tabs { BoundingBox, BrowserTab, css, wait }
import ../helpers { dive_on_phone }

// The whale's dark skin is grayer than any water, and redder than the seabed.
fn is_whale(tab: BrowserTab, x: F64, y: F64) -> Bool {
  color = tab.color_at(css("#sea"), x, y)
  10 <= color.r < 60 and color.b - color.r <= 43
}

// Points from `from` to `to`, three pixels apart.
fn steps(from: F64, to: F64) -> List<F64> {
  List.filled_by(((to - from) / 3.0).ceil().to_int_clamped(0, 1000), i => from + 3.0 * F64(i))
}

// The whale crosses the top or a side of the box. It's never 20 meters from the screen's middle.
fn is_whale_across(tab: BrowserTab, box: BoundingBox, scene: Scene) -> Bool {
  (left, right) = (scene.x(-20.0), scene.x(20.0))
  sides = [box.x, box.x + box.width].filter(x => left < x < right)
  steps(max(box.x, left), min(box.x + box.width, right)).any(x => is_whale(tab, x, box.y))
    or sides.any(x => steps(box.y, box.y + box.height).any(y => is_whale(tab, x, y)))
}

// Some of the whale shows above the footer, and it crosses into nothing that's laid over the sea.
fn is_whale_clear(tab: BrowserTab) -> Bool {
  sea = tab.bounding_box(css("#sea"))
  scene = Scene { width: sea.width, height: sea.height, center: 0.0, time: 0.0, dusk: 0.0 }
  footer = tab.bounding_box(css(".hud footer"))
  steps(scene.y(2.0), footer.y).any(y => is_whale(tab, scene.x(0.0), y))
    and not tab.bounding_boxes(css(".hud li, .hud button, .advice p"))
      .any(box => is_whale_across(tab, box, scene))
}

test "at its deepest, all of the whale is above a phone's cards" with test_tabs {
  set_time_limit(120s)
  (level, width, height) = each(
    ("First Light", 360, 640),
    ("The Ridges", 375, 553),
    ("Snowfall", 390, 664),
    ("Snowfall", 320, 568),
  )
  tab = dive_on_phone(width, height, 4, level: level)
  wait(6s)
  expect is_whale_clear(tab)
}

test "on a phone held sideways, the advice doesn't hide the whale" with test_tabs {
  set_time_limit(120s)
  (width, height) = each((568, 320), (740, 280))
  tab = dive_on_phone(width, height, 4)
  wait(12s)
  expect tab.texts(css(".advice p")) == ["Pip can't get this far. Turn back and close the gap."]
  expect is_whale_clear(tab)
}
