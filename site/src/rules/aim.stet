// Which piece of ice the whale would strike, if the button were held from now on.
import ./crossing { Crossing }
import ./whale { Whale }

// The whale's way up, as it's seen from that ice. The ice drifts during the rise, so this ends
// where the piece is now, and not where the two will meet.
pub fn path_to_ice(crossing: Crossing) -> List<Whale> {
  path = crossing.whale.path_up()
  top = path.last() else return []

  // Over open water it's seen from the edges of the ice, which go with the wind.
  slab = crossing.ice.slab_over(top.x, crossing.now() + path.size)
  drift = slab?.drift else crossing.level.weather.wind
  List.filled_by(path.size, i => Whale { ..path[i], x: path[i].x - drift * (i + 1) })
}
