// The exposure that's being made, and the last one that had a whole run.
import ../draw/embers { Ember }
import ../draw/plate { Plate }
import ../flight/sky { News }

pub data Exposure { plate: Plate, shells: Int = 0 }

pub fn Exposure.caption(self) -> Text {
  "{@shells.with_noun("shell", "shells")} and {@plate.sparks.with_commas()} sparks in one exposure"
}

pub var current: Exposure? = none
pub var finished: Exposure? = none

// Takes in just what belongs to this run. `fresh` has an ember for each spark in the news.
pub fn expose(news: News, fresh: [Ember], run: Int) {
  var marks = List<Ember>()
  for k, spark in news.sparks {
    if spark.run == run { marks.push(fresh[k]) }
  }

  var exposure = @current else Exposure { plate: Plate() }
  exposure.plate.expose(marks)
  exposure.shells += news.launches.count(launch => launch.run == run)
  @current = exposure
}

pub fn keep_current() { @finished = @current.take() }

pub fn discard_current() { @current = none }

// Plates are kept on the GPU, and are lost with it.
pub fn discard_all() { (@current, @finished) = (none, none) }
