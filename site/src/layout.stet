// How a screen of each size is arranged during a crossing. hud.css, the instructions and the
// picture of the sea all go by this. Sizes are in CSS pixels.

// The widest screen of each kind.
const tiny_width = 319.0
const narrow_width = 359.0
const tight_sideways_width = 739.0
const phone_width = 820.0
const tablet_width = 1160.0

// The highest screen that has no room for the cards.
const low_height = 520.0

// Where the header, the advice and the buttons go. A boxy window is as narrow as a phone, but is
// neither upright nor low.
//
// `headroom` is how far down the ice has to be to
// leave room for the flags and the clocks under them. hud.css fits the header and the advice in the
// top 152 pixels of an upright screen, or 117 of a wider one. Sideways, the header alone takes 51.
pub table Shape  | headroom: F64 {
  roomy          | 186.0
  boxy           | 186.0
  upright        | 210.0
  sideways       | 110.0
  tight_sideways | 110.0
}

pub fn shape_of(width: F64, height: F64) -> Shape {
  if width <= phone_width and height >= width { return :upright }
  if height <= low_height {
    return if width <= tight_sideways_width { :tight_sideways } else { :sideways }
  }

  if width <= phone_width { :boxy } else { :roomy }
}

// The first three stand in one row, and the next two stand three to a row.
pub type Cards = wide | slim | small | three_flat | three_tall | hidden

fn cards_of(width: F64, height: F64) -> Cards {
  if height <= low_height { return :hidden }
  if width <= tiny_width { return :three_tall }
  if width <= narrow_width { return :three_flat }
  if width <= phone_width { return :small }
  if width <= tablet_width { :slim } else { :wide }
}

// A screen has one shape and one kind of cards. One that's narrow or low has less padding and
// smaller words as well. layout.tests lists what each phone gets.
pub data Layout { shape: Shape, cards: Cards, is_narrow: Bool, is_low: Bool }

pub fn Layout.new(width: F64, height: F64) -> Layout {
  Layout {
    shape: shape_of(width, height),
    cards: cards_of(width, height),
    is_narrow: width <= narrow_width,
    is_low: height <= low_height,
  }
}
