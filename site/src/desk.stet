// The main screen, with the register on one side and the current child's papers on the other.
import icons { Icon }
import widgets/shortcuts
import widgets/toasts
import ./briefing { Briefing }
import ./calendar { date_of }
import ./course { Course }
import ./evidence
import ./folder { Folder }
import ./frame { Frame }
import ./office
import ./pen { Stroke }
import ./reference { DeskCard }
import ./register { Register }
import ./remarks { Remarks }
import ./round { Round, Spot }
import ./stamps { Stamps }
import ./workings { Workings }

pub view Desk() at "/" in Frame {
  <title>"Marking the Morning Register"</title>
  <Sitting key={office.progress.sitting()} progress={office.progress}/>
}

table try_label(retries: Size) -> Str? {
  0    => none
  1    => "Second try"
  2    => "Third try"
  else => "Another try"
}

view Sitting(progress: Course) {
  live round = progress.round
  var cursor = pen.first_blank(progress.round, 0) else Spot { line: 0, column: 0 }
  var listener = shortcuts.Listener()
  var is_refused = false

  fn write(stroke: Stroke) { @cursor = office.write(@cursor, stroke) }

  // This goes to the first blank box if there is one, and otherwise to the first wrong line. After
  // a refusal the cursor stays put, or it would give that line away.
  fn hand_in() {
    @is_refused = office.hand_in() is not none
    if @is_refused { return Window.scroll_into_view("refusal") }
    marked = office.progress.round
    line = marked.lines().first_where(it => not marked.is_right(it)) else 0
    @cursor = pen.first_blank(marked, 0) else Spot { line, column: 0 }
    if marked.blanks() > 0 { toasts.show("Fill in every box before you hand it in.") }
  }

  fn try_again() {
    office.try_again()
    Window.scroll_to("office")
    blank = pen.first_blank(office.progress.round, 0) else return
    Window.focus(register.box_id(blank))
    Window.scroll_into_view(register.line_id(blank.line))
  }

  fn move_on() {
    office.deal_next()
    Window.scroll_to("office")
  }

  fn press(event: KeyEvent) {
    had_blanks = office.progress.round.blanks() > 0
    match @listener.press(event, stamps.commands_in_either_case()) else return {
      :write(stroke) => write(stroke)
      :hint => office.take_hint(@cursor)
      :move(down, across) => @cursor = pen.moved(@round, @cursor, down, across)
    }

    is_just_filled = had_blanks and office.progress.round.blanks() == 0
    Window.focus(if is_just_filled { "hand-in" } else { register.box_id(@cursor) })
  }

  <main
    id="desk"
    class="desk"
    class.marking={not @round.is_handed_in}
    tabindex="-1"
    autofocus
    on.keydown={press(event)}
  >
    <Briefing progress={progress}/>
    <section class="book">
      <header>
        <h2>"{@round.school.name}, Class 7B"</h2>
        if try_label(@round.retries) is some(label) { <strong class="try">{label}</strong> }
        <span class="today">{date_of(@round.today)}</span>
      </header>
      <Register round={@round} cursor={@cursor} on.point={@cursor = value}/>
      if not @round.is_handed_in {
        <div class="tray">
          <Stamps round={@round} cursor={@cursor} on.write={write(value)}/>
          <Tools round={@round} cursor={@cursor} on.write={write(value)} on.hand_in={hand_in()}/>
          <div role="status">
            if evidence.hint(@round, office.held_round, @cursor) is some(words) {
              <p class="hint">{words}</p>
            } else if @round.hints.has(@cursor) {
              <p class="held-back">
                "A hint has to be saved first. Make some room in this browser's storage, and ask again."
              </p>
            }
            if @is_refused {
              <p id="refusal" class="refused">
                "Your hand-in couldn't be saved, so it hasn't been marked. Make room in this browser's storage, and hand in again. If there's room already, reload the page."
              </p>
            }
          </div>
        </div>
      }
    </section>
    if @round.is_handed_in {
      <Remarks progress={progress} on.next={move_on()} on.try_again={try_again()}/>
    }
    <div class="papers">
      <Folder
        key={@cursor.line}
        school={@round.school}
        case={@round.cases[@cursor.line]}
        period={if @round.box_at(@cursor) is :period(period) { period } else { none }}
      />
      if @round.is_handed_in {
        <Workings round={@round} line={@cursor.line}/>
      } else {
        <DeskCard school={@round.school}/>
      }
    </div>
  </main>
}

view Tools(round: Round, cursor: Spot, on.write: Stroke, on.hand_in) {
  <footer class="tools">
    <button
      class="ghost small"
      data-tip="Repeat the last code to the end of the line"
      data-tip-keys="D"
      aria-disabled={not Stroke.ditto.works_at(round, cursor)}
      on.click={on.write(:ditto)}
    >
      <Icon name={icons.chevrons_right}/>"Ditto"
    </button>
    <button class="ghost small" on.click={on.write(:erase)}>
      <Icon name={icons.eraser}/>"Erase"
    </button>
    <button
      class="ghost small"
      data-tip="See what the papers say about this box"
      data-tip-keys="H"
      on.click={office.take_hint(cursor)}
    >
      <Icon name={icons.lightbulb}/>"Hint"
    </button>
    <span class="blanks">"{round.blanks().with_noun("box", "boxes")} to go"</span>
    <button id="hand-in" class.primary={round.blanks() == 0} on.click={on.hand_in()}>
      "Hand in"
    </button>
  </footer>
}
