import icons { Icon }
import widgets/tooltips
import ./views/clause_list { ClauseList }
import ./views/timelines { Timelines }

view Page() {
  <div class="app">
    <header class="top-bar">
      <Icon name={icons.calendar_sync}/>
      <hgroup>
        <h1>"Failed Payment Retry Rules"</h1>
        <p class="wide-only">"Write the rules, and see what they do to your customers."</p>
      </hgroup>
    </header>
    <main class="workbench">
      <aside class="policy" aria-label="Rules">
        <header><h2>"When a renewal fails…"</h2></header>
        <ClauseList/>
      </aside>
      <section class="results" aria-label="Results"><div><Timelines/></div></section>
    </main>
    <tooltips.Tooltips/>
  </div>
}
