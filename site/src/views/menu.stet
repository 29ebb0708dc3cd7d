// The first screen, over a crossing that plays itself.
import time
import ../game
import ../progress
import ../rules/crossing { Level }
import ../rules/daily
import ../rules/levels { levels }
import ./stars { StarRow }

pub view Menu() {
  <div class="menu">
    <hgroup>
      <h1>"Breathing Holes"</h1>
      <p>"You're a bowhead whale. Break the ice, and lead the belugas to open water."</p>
    </hgroup>
    <nav aria-label="Crossings">
      if progress.record.suggest(levels) is some(next) {
        <button class="primary begin" autofocus on.click={game.brief(next)}>
          "Play {next.title}"
        </button>
      }
      <div class="levels">
        for i, level in levels key i { <LevelButton level={level}/> }
        <DailyButton/>
      </div>
    </nav>
  </div>
}

view LevelButton(level: Level) {
  <button class="plain level" on.click={game.brief(level)}>
    <b>{level.title}</b>
    <small>"{level.belugas.size} belugas, {(level.chart.size - 1) * 10} m"</small>
    <StarRow stars={progress.record.stars_for(level.title)}/>
  </button>
}

view DailyButton() {
  var today = time.date(Clock.now())

  // A timer stands still while a computer sleeps, so one that was set for midnight could be late.
  task follow_date {
    loop {
      await sleep(1m)
      @today = time.date(Clock.now())
    }
  }

  <button class="plain level daily" on.click={game.brief(daily.level_for(time.date(Clock.now())))}>
    <b>"Today's Ice"</b>
    <small>"New each day"</small>
    <StarRow stars={progress.record.stars_for(daily.title_for(@today))}/>
  </button>
}
