// Plays the timelines out a day at a time.
import ./bench
import ./rules/clause { Clause }
import ./rules/run { Run }
import ./rules/story { Story, play }
import ./words/chart

const day_length = 400ms

var chosen_day: Size? = none
pub var is_playing = false

// The axis has room for every timeline that's drawn.
pub live axis = chart.axis_for(
  bench.timelines.runs.map(run => run.story)
    + bench.timelines.trials.filter_map(trial => trial.second_timeline()?.run.story)
)

// The day that the timelines are stopped at. At the end of the axis it's none, and they show all.
pub live day: Size? = if @chosen_day is some(chosen) and chosen < @axis.last_day {
  chosen
} else {
  none
}

// The story of a run under these clauses, as far as the timelines have been played.
pub fn so_far(whole: Run, clauses: [Clause]) -> Story {
  play(clauses, whole.story.customer, last_day: @day else return whole.story)
}

task advance {
  run while @is_playing

  loop {
    await sleep(day_length)
    @chosen_day = @day.map(today => today + 1)
    if @day is none { show_all() }
  }
}

pub fn toggle() {
  if @day is none { @chosen_day = 0 }
  @is_playing = not @is_playing
}

pub fn go_to(chosen: Size) {
  @is_playing = false
  @chosen_day = if chosen < @axis.last_day { chosen } else { none }
}

pub fn show_all() {
  @is_playing = false
  @chosen_day = none
}
