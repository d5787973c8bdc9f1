// Plays the timelines out a day at a time.
import ./desk
import ./rules/story { Story }
import ./words/chart

const day_length = 400ms

var chosen_day: Size? = none
pub var is_playing = false

// A customer who's Same has no timeline in force, so theirs needs no room on the axis.
live drawn_in_force: List<Story> = match (desk.runs_in_force, desk.comparisons) {
  (some(runs), some(comparisons)) => {
    var stories = List<Story>()
    for i, run in runs {
      if comparisons[i].grade is not :same { stories.push(run.story) }
    }

    stories
  }
  else => []
}

pub live axis = chart.axis_for(desk.runs.map(run => run.story) + @drawn_in_force)

// The day that the timelines are stopped at. At the end of the axis it's none, and they show all.
pub live day: Size? = if @chosen_day is some(chosen) and chosen < @axis.last_day {
  chosen
} else {
  none
}

task advance {
  run while @is_playing

  loop {
    await sleep(day_length)
    @chosen_day = @day.map(today => today + 1)
    if @day is none { show_all() }
  }
}

pub fn toggle() {
  if @day is none { @chosen_day = 0 }
  @is_playing = not @is_playing
}

pub fn go_to(chosen: Size) {
  @is_playing = false
  @chosen_day = if chosen < @axis.last_day { chosen } else { none }
}

pub fn show_all() {
  @is_playing = false
  @chosen_day = none
}
