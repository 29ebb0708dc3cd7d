// How the tests read the pictures back. The colors are written out here, apart from the code's.
import test_tabs { BoundingBox, BrowserTab, TestColor, css }
import ./draw/scene { Scene }
import ./rules/beluga { Beluga }

pub table color_of(beluga: Beluga) -> TestColor {
  :dart   => TestColor { r: 255, g: 143, b: 112, a: 255 }
  :willow => TestColor { r: 143, g: 227, b: 136, a: 255 }
  :luma   => TestColor { r: 255, g: 158, b: 207, a: 255 }
  :bruno  => TestColor { r: 127, g: 184, b: 255, a: 255 }
  :nan    => TestColor { r: 198, g: 165, b: 255, a: 255 }
  :pip    => TestColor { r: 255, g: 212, b: 94, a: 255 }
}

// On the sea.
pub const pips_yellow = color_of(:pip)
pub const clocks_red = TestColor { r: 184, g: 64, b: 44, a: 255 }
pub const marks_red = TestColor { r: 224, g: 20, b: 60, a: 255 }

// On the map.
pub const open_water = TestColor { r: 6, g: 28, b: 53, a: 255 }
pub const young_ice = TestColor { r: 180, g: 211, b: 230, a: 255 }
pub const cross_color = TestColor { r: 255, g: 217, b: 168, a: 255 }

// The start of a day, with nothing laid over the sea.
pub fn bare_scene(width: F64, height: F64) -> Scene {
  Scene { width, height, center: 0.0, time: 0.0, dusk: 0.0, footer: 0.0 }
}

// It says where the ice is on the tab's screen, and how long a meter is.
pub fn scene_on(tab: BrowserTab) -> Scene {
  sea = tab.bounding_box(css("#sea"))
  bare_scene(sea.width, sea.height)
}

pub fn steps(from: F64, to: F64, step: F64) -> List<F64> {
  List.filled_by(((to - from) / step).ceil().to_int_clamped(0, 2000), i => from + step * F64(i))
}

pub type Line = row(y: F64) | column(x: F64)

// Which of these places along a line of the sea have such a color.
pub fn scan(
  tab: BrowserTab,
  line: Line,
  places: [F64],
  matches: fn(TestColor) -> Bool,
) -> List<F64> {
  places.filter(place => {
    (x, y) = match line {
      :row(row) => (place, row)
      :column(column) => (column, place)
    }

    matches(tab.color_at(css("#sea"), x, y))
  })
}

// As much as shows of a tag above the ice that has this color. It's sought from the middle outward.
pub fn tag_of(tab: BrowserTab, paper: TestColor) -> BoundingBox {
  scene = scene_on(tab)
  surface = scene.surface().floor()
  (near_x, near_y) = steps(10.0, scene.width - 10.0, 20.0)
      .sorted_by(x => (x - scene.width / 2.0).abs().to_int_clamped())
      .flat_map(x => steps(max(surface - 90.0, 20.0), surface - 21.0, 3.0).map(y => (x, y)))
      .first_where(((x, y)) => tab.color_at(css("#sea"), x, y) == paper)
    else panic("there's no tag")
  near_rows = steps(near_y - 20.0, near_y + 20.0, 1.0)
  near_columns = steps(max(near_x - 110.0, 0.0), min(near_x + 110.0, scene.width), 1.0)
  rough = scan(tab, :column(near_x), near_rows, color => color == paper)
  middle = ((rough[0] + rough[rough.size - 1]) / 2.0).floor()
  columns = scan(tab, :row(middle), near_columns, color => color == paper)
  rows = scan(tab, :column(columns[0] + 12.0), near_rows, color => color == paper)
  BoundingBox {
    x: columns[0],
    y: rows[0],
    width: columns[columns.size - 1] + 1.0 - columns[0],
    height: rows[rows.size - 1] + 1.0 - rows[0],
  }
}
