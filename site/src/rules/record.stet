// The player's best result on each crossing.
import json { Json }
import ./crossing { Level, Stars }

// `stars` is keyed by a level's title.
pub data Record { stars: Map<Text, Stars> = Map() }
pub Record is Json

pub fn Record.stars_for(self, title: Str) -> Stars { @stars.get(title) else 0 }

pub fn Record.note(edit self, title: Str, stars: Stars) {
  claim @stars_for(title) == max(stars, old @stars_for(title))
  claim every other, best in old @stars { @stars_for(other) >= best }
  claim every other, best in @stars { other == title or old @stars.get(other) == best }

  if stars > @stars_for(title) { @stars[title] = stars }
}

// The first crossing that somebody has yet to finish, or failing that, one with a star left to win.
pub fn Record.suggest(self, levels: [Level]) -> Level? {
  levels.min_by(level => max(@stars_for(level.title), 1))
}
