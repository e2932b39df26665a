// A drill for a new attendance clerk. Each screen has its own file, and README.md has a map.
import calls { CallError }
import widgets/dialog
import ./desk
import ./frame { Frame }
import ./office
import ./report
import ./settings

// A report card is never wiped without asking.
claim before office.start_over() { dialog.confirm returned true }

view NotFound(error: CallError) at else in Frame {
  <title>"Not found"</title>
  <main class="sheet-of-paper">
    <h1>{error.message}</h1>
    <a href="/">"Back to the desk"</a>
  </main>
}
