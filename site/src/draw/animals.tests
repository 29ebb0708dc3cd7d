import test_tabs { BoundingBox, BrowserTab, css, wait }
import ../days { Day, Moves, open_way }
import ../helpers { on_every_screen, open_game, phone }
import ../pixels { bare_scene, scene_on, steps }

// The whale's dark skin is grayer than any water, and redder than the seabed.
fn is_whale(tab: BrowserTab, x: F64, y: F64) -> Bool {
  color = tab.color_at(css("#sea"), x, y)
  10 <= color.r < 60 and color.b - color.r <= 43
}

// How far down the middle of the screen the whale is first met, under the ice.
fn whales_back(tab: BrowserTab) -> F64 {
  scene = scene_on(tab)
  steps(scene.ceiling() + 2.0 * scene.scale(), scene.height, 3.0)
      .first_where(y => is_whale(tab, scene.x(0.0), y))
    else panic("there's no whale")
}

// The whale crosses the top or a side of the box. It's never 20 meters from the screen's middle.
fn is_whale_across(tab: BrowserTab, box: BoundingBox, scene: Scene) -> Bool {
  (left, right) = (scene.x(-20.0), scene.x(20.0))
  sides = [box.x, box.x + box.width].filter(x => left < x < right)
  steps(max(box.x, left), min(box.x + box.width, right), 3.0).any(x => is_whale(tab, x, box.y))
    or sides.any(x => steps(box.y, box.y + box.height, 3.0).any(y => is_whale(tab, x, y)))
}

// Which of the things that are laid over the sea hide some of the whale, or all of it.
fn hiding_the_whale(tab: BrowserTab) -> List<Text> {
  scene = scene_on(tab)
  back = BoundingBox { x: scene.x(0.0), y: whales_back(tab), width: 1.0, height: 1.0 }
  parts: List<Text> = [".followers li", ".tally li", ".advice p", ".hud button"]
  parts.filter(part => {
    tab.is_visible(css(part))
      and tab.bounding_boxes(css(part))
        .any(box => box.overlaps(back) or is_whale_across(tab, box, scene))
  })
}

test "at its deepest, all of the whale is above a phone's cards" with test_tabs {
  set_time_limit(120s)
  (level, width, height) = each(
    ("First Light", 360, 640),
    ("The Ridges", 375, 553),
    ("Snowfall", 390, 664),
    ("Snowfall", 320, 568),
  )
  tab = open_game(level, phone(width, height))
  wait(6s)
  expect hiding_the_whale(tab) == []
}

test "on a phone held sideways, the advice doesn't hide the whale" with test_tabs {
  set_time_limit(120s)
  (width, height) = each((568, 320), (740, 280))
  tab = open_game(device: phone(width, height))
  wait(12s)
  expect tab.texts(css(".advice p")) == ["Pip can't get this far. Turn back and close the gap."]
  expect hiding_the_whale(tab) == []
}

// Its tail swings down as it starts to rise, and trails toward Hurry when it faces the bay.
test "nothing hides the whale on any screen, at its deepest or on its way up" with test_tabs {
  set_time_limit(120s)
  (moves, time, advice) = each(
    (
      Moves { level: "Snowfall", holds: [2s], lefts: [5s], rights: [8s] },
      10s,
      "Deeper starts hit harder.",
    ),
    (Moves { ..open_way, lefts: [34s] }, 37s, "The way is open."),
  )
  var day = Day(moves, phone(375, 553))
  day.play_until(time)
  tab = day.tab
  expect tab.has_text(css(".advice"), advice)
  at_rest = on_every_screen(tab, () => hiding_the_whale(tab))
  tab.key_down("space")
  wait(750ms)
  expect at_rest + on_every_screen(tab, () => hiding_the_whale(tab)) == []
}

test "a deeper whale is drawn lower, on the screens with the least water" with test_tabs {
  set_time_limit(120s)
  (width, height) = each((320, 568), (375, 553), (740, 280))
  tab = open_game("Snowfall", phone(width, height))
  var above = 0.0
  for _ in 0..5 {
    wait(1s)
    back = whales_back(tab)
    expect back >= above + 6.0
    above = back
  }
}

type Percent = Int where 0 <= it <= 100

test "in any pose, the whale's outline is above a footer that leaves it room" (
  width: Percent,
  height: Percent,
  footer: Percent,
  beat: Percent,
) {
  open = bare_scene(280.0 + 17.0 * F64(width), 280.0 + 8.0 * F64(height))
  scene = Scene {
    ..open,
    footer: (open.lowest_crown() - open.ceiling() - 30.0) * F64(footer) / 100.0,
  }

  for depth in -3..=30 {
    for tenths in -4..=16 {
      pose = Pose { x: 0.0, depth: F64(depth), pitch: F64(tenths) / 10.0, beat: F64(beat) / 16.0 }
      pitch = bowhead_pitch(scene, pose)
      outline = flexed(bowhead_body + bowhead_flukes, pose, 16.0) + bowhead_flipper
      expect outline.all(((x, y)) => {
        scene.y(pose.depth) + (y * pitch.cos() - x * pitch.sin()) * scene.scale()
          < scene.height - scene.footer
      })
    }
  }
}
