// A play that the trainee has umpired to its end. It's marked once, here, and both the debrief and
// the logbook read those figures.
import ./attempt { Attempt }
import ./keeping_up { Percent, kept_up }
import ./planner
import ./play { Play }
import ./review { Review }
import ./route { Route }
import ./visibility { count_seen }

// `run` is the trainee's own route. `better` is the suggested one, if any route sees more.
pub type FinishedPlay {
  pub readonly attack: Play,
  pub readonly run: Route,
  pub readonly guide_run: Route,
  pub readonly better: Route?,
  pub readonly marked: Review,
  pub readonly kept_up: Percent,
}

pub fn FinishedPlay.new(attack: Play, trainee: Attempt, guide_run: Route) -> FinishedPlay {
  FinishedPlay {
    attack,
    run: trainee.run,
    guide_run,
    better: planner.suggest(attack, trainee.run),
    marked: Review(attack, trainee.run, trainee.whistles),
    kept_up: kept_up(trainee.run, guide_run),
  }
}

// How many of the incidents under Poor position the guide saw. No whistle comes into it.
pub fn FinishedPlay.seen_only_by_guide(self) -> Size {
  claim result == @attack.incidents.count(it => {
    it.is_visible_from(@guide_run.at(it.tick)) and not it.is_visible_from(@run.at(it.tick))
  })

  unseen = @attack.incidents.filter(it => it.sight_from(@run.at(it.tick)) != :clear)
  count_seen(unseen, @guide_run)
}
