// The axis above the timelines, with the controls that play them.
import icons { Icon }
import ../playback

pub view Ruler() {
  axis = playback.axis
  thumb: Size = playback.day else axis.last_day

  <div class="ruler">
    <div class="controls">
      <button class="small primary" on.click={playback.toggle()}>
        if playback.is_playing {
          <Icon name={icons.pause}/>
          "Pause"
        } else {
          <Icon name={icons.play}/>
          "Play"
        }
      </button>
      if playback.day is some(day) {
        <strong class="today">"Day {day}"</strong>
        <button class="link" on.click={playback.show_all()}>"Show all"</button>
      } else {
        <span>"Days overdue"</span>
      }
    </div>
    <div class="ticks">
      for day in axis.ticks() { <span style.left="{axis.at(day)}%">"{day}"</span> }
      <div class="scrubber" style.margin-inline="{axis.at(0)}%">
        <input
          type="range"
          aria-label="Stop at day"
          min="0"
          max={axis.last_day}
          value={thumb}
          on.input={playback.go_to(value)}
        />
      </div>
    </div>
  </div>
}
