// A drill for a new attendance clerk. Each screen has its own file, and README.md has a map.
import calls { CallError }
import ./desk
import ./frame { Frame }

view NotFound(error: CallError) at else in Frame {
  <title>"Not found"</title>
  <main class="sheet-of-paper">
    <h1>{error.message}</h1>
    <a href="/">"Back to the desk"</a>
  </main>
}
