// A story in words, with the clause that's behind each line.
import ../desk
import ../playback
import ../rules/clause { Clause }
import ../rules/policy
import ../rules/story { Story }
import ../rules/trial { Baseline }
import ../words/beats { beats }
import ../words/clause_words
import ./track { Glyph }

// A year of daily retries would push the other customers far down the page.
const first_lines = 60

// While there are rules in force, it can tell the story under either policy.
pub view Diaries(draft: Story, baseline: Baseline?) {
  var tells_in_force = false

  if baseline is not none {
    <div class="segmented" role="group" aria-label="Which story">
      <button class="small" aria-pressed={not @tells_in_force} on.click={@tells_in_force = false}>
        "Draft"
      </button>
      <button class="small" aria-pressed={@tells_in_force} on.click={@tells_in_force = true}>
        "In force"
      </button>
    </div>
  }
  if @tells_in_force and baseline is some(before) {
    story = playback.so_far(before.run, before.clauses)
    <Diary story={story} label="{story.customer.name} in force, day by day">
      view source(position) {
        <ClauseName clauses={before.clauses} position={position}/>
      }
    </Diary>
  } else {
    <Diary story={draft} label="{draft.customer.name}, day by day">
      view source(position) { <ClauseLink position={position}/> }
    </Diary>
  }
}

view Diary(story: Story, label: Str, source: view(Size)) {
  var shows_all = false

  live lines = beats(story)
  live shown = if @shows_all { @lines.size } else { min(@lines.size, first_lines) }

  <ol class="diary" aria-label={label}>
    for i, beat in @lines[..@shown] key i {
      <li class.unreal={beat.state is not :happened}>
        <span class="date">
          <b>"Day {beat.day}"</b>
          " {story.customer.due_on.plus(beat.day).label.first_bytes(3)}"
        </span>
        <Glyph symbol={beat.symbol} state={beat.state}/>
        <span class="line">{beat.text}</span>
        if beat.clause is some(position) { source(position) }
      </li>
    }
    if @lines.size > @shown {
      <li class="unreal">
        <span>"…and {@lines.size - @shown} more."</span>
        <button class="link" on.click={@shows_all = true}>"Show the rest"</button>
      </li>
    }
  </ol>
}

view ClauseLink(position: Size) {
  clause = desk.clauses.get(position) else return
  tag = policy.tag(desk.clauses, position)

  <button
    class="plain tag {clause.action.kind.name}"
    aria-label="Edit {tag}"
    on.click={desk.open(position)}
  >
    {tag}
  </button>
}

// A clause in force can't be opened, so its words are in a tip.
view ClauseName(clauses: [Clause], position: Size) {
  clause = clauses[position]

  <span class="tag {clause.action.kind.name}" data-tip={clause_words.in_full([clause])}>
    {policy.tag(clauses, position)}
  </span>
}
