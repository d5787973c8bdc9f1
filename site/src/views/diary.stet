// A story in words, with the clause that's behind each line.
import ../desk
import ../rules/policy
import ../rules/story { Story }
import ../words/beats { beats }
import ./track { Glyph }

// A year of daily retries would push the other customers far down the page.
const first_lines = 60

pub view Diary(story: Story) {
  var shows_all = false

  live lines = beats(story)
  live shown = if @shows_all { @lines.size } else { min(@lines.size, first_lines) }

  <ol class="diary" aria-label="{story.customer.name}, day by day">
    for i, beat in @lines[..@shown] key i {
      <li class.unreal={beat.state is not :happened}>
        <span class="date">
          <b>"Day {beat.day}"</b>
          " {story.customer.due_on.plus(beat.day).label.first_bytes(3)}"
        </span>
        <Glyph symbol={beat.symbol} state={beat.state}/>
        <span class="line">{beat.text}</span>
        if beat.clause is some(position) { <ClauseLink position={position}/> }
      </li>
    }
    if @lines.size > @shown {
      <li class="unreal">
        <span>"…and {@lines.size - @shown} more."</span>
        <button class="link" on.click={@shows_all = true}>"Show the rest"</button>
      </li>
    }
  </ol>
}

view ClauseLink(position: Size) {
  clause = desk.clauses.get(position) else return
  tag = policy.tag(desk.clauses, position)

  <button
    class="plain tag {clause.action.kind.name}"
    aria-label="Edit {tag}"
    on.click={desk.open(position)}
  >
    {tag}
  </button>
}
