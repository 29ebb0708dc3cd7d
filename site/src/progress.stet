// The stars that have been won, which are kept in the browser.
import storage
import ./rules/crossing { Crossing }
import ./rules/record { Record }

live saved = storage.slot("breathing-holes.record", Record {})
pub live record = @saved.value

pub fn note(crossing: Crossing) {
  (title, stars) = (crossing.level.title, crossing.stars())
  @saved.change(it => it.note(title, stars))
}
