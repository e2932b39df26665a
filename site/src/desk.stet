// The main screen, with the register on one side and the current child's papers on the other.
import icons { Icon }
import widgets/shortcuts
import ./calendar { date_of }
import ./course { Course }
import ./folder { Folder }
import ./frame { Frame }
import ./mistakes { Stage }
import ./office
import ./pen { Stroke }
import ./register { Register }
import ./round { Round, Spot }
import ./stamps { Stamps }

pub view Desk() at "/" in Frame {
  <title>"Marking the Morning Register"</title>
  <Sitting key={office.progress.seed} progress={office.progress}/>
}

view Sitting(progress: Course) {
  live round = progress.round
  var cursor = pen.first_blank(progress.round, 0) else Spot { line: 0, column: 0 }
  var listener = shortcuts.Listener()

  fn write(stroke: Stroke) { @cursor = office.write(@cursor, stroke) }

  fn press(event: KeyEvent) {
    match @listener.press(event, stamps.commands()) else return {
      :write(stroke) => write(stroke)
      :move(down, across) => @cursor = pen.moved(@round, @cursor, down, across)
    }

    Window.focus(register.box_id(@cursor))
  }

  <main class="desk" tabindex="-1" autofocus on.keydown={press(event)}>
    <Briefing progress={progress}/>
    <section class="book">
      <header>
        <h2>"{@round.school.name}, Class 7B"</h2><span class="today">{date_of(@round.today)}</span>
      </header>
      <Register round={@round} cursor={@cursor} on.point={@cursor = value}/>
      <Stamps round={@round} cursor={@cursor} on.write={write(value)}/>
      <Tools round={@round} cursor={@cursor} on.write={write(value)}/>
    </section>
    <div class="papers">
      <Folder
        key={@cursor.line}
        school={@round.school}
        case={@round.cases[@cursor.line]}
        period={@cursor.column}
      />
    </div>
  </main>
}

view Tools(round: Round, cursor: Spot, on.write: Stroke) {
  <footer class="tools">
    <button
      class="ghost small"
      data-tip="Repeat the last code to the end of the line"
      data-tip-keys="D"
      aria-disabled={not Stroke.ditto.works_at(round, cursor)}
      on.click={on.write(:ditto)}
    >
      <Icon name={icons.chevrons_right}/>"Ditto"
    </button>
    <button class="ghost small" on.click={on.write(:erase)}>
      <Icon name={icons.eraser}/>"Erase"
    </button>
    <span class="blanks">"{round.blanks().with_noun("box", "boxes")} to go"</span>
  </footer>
}

view Briefing(progress: Course) {
  round = progress.round

  <hgroup class="briefing">
    <p class="stage">
      "Stage {Int(progress.stage) + 1} of {Stage.all.size} · {progress.stage.title}"
    </p>
    if round.kind == :register {
      <h1>"Where was everyone today?"</h1>
      <p>
        "The papers disagree. Read each child's folder, mark every period, and decide whose family needs a call. Press a stamp, or type its letter."
      </p>
    } else {
      <h1>"The {round.cases[0].pupil.family} twins"</h1>
      <p>
        "Their papers differ in just one fact. Mark both without a hint, and the rule counts as learned."
      </p>
    }
  </hgroup>
}
