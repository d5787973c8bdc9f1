import icons { Icon }
import ../desk
import ./file_tools { FileTools }
import ./help { Help }

pub view TopBar() {
  var shows_help = false

  <header class="top-bar">
    <Icon name={icons.calendar_sync}/>
    <hgroup>
      <h1>"Failed Payment Retry Rules"</h1>
      <p class="wide-only">"Write the rules, and see what they do to your customers."</p>
    </hgroup>
    <div class="tools">
      <FileTools/>
      <button
        class="ghost icon"
        aria-label="Undo"
        data-tip="Undo"
        disabled={not desk.can_undo}
        on.click={desk.undo()}
      >
        <Icon name={icons.undo_2}/>
      </button>
      <button
        class="ghost icon"
        aria-label="Redo"
        data-tip="Redo"
        disabled={not desk.can_redo}
        on.click={desk.redo()}
      >
        <Icon name={icons.redo_2}/>
      </button>
      <button
        class="ghost icon"
        aria-label="How it works"
        data-tip="How it works"
        on.click={@shows_help = true}
      >
        <Icon name={icons.circle_question_mark}/>
      </button>
    </div>
  </header>
  if @shows_help { <Help on.close={@shows_help = false}/> }
}
