// The main screen, with the register on one side and the current child's papers on the other.
import ./calendar { date_of }
import ./course { Course }
import ./folder { Folder }
import ./frame { Frame }
import ./mistakes { Stage }
import ./office
import ./register { Register }
import ./round { Spot }

pub view Desk() at "/" in Frame {
  var cursor = Spot { line: 0, column: 0 }
  live round = office.progress.round

  <title>"Marking the Morning Register"</title>
  <main class="desk">
    <Briefing progress={office.progress}/>
    <section class="book">
      <header>
        <h2>"{@round.school.name}, Class 7B"</h2><span class="today">{date_of(@round.today)}</span>
      </header>
      <Register round={@round} cursor={@cursor} on.point={@cursor = value}/>
    </section>
    <div class="papers">
      <Folder key={@cursor.line} school={@round.school} case={@round.cases[@cursor.line]}/>
    </div>
  </main>
}

view Briefing(progress: Course) {
  round = progress.round

  <hgroup class="briefing">
    <p class="stage">
      "Stage {Int(progress.stage) + 1} of {Stage.all.size} · {progress.stage.title}"
    </p>
    if round.kind == :register {
      <h1>"Where was everyone today?"</h1>
      <p>
        "The papers disagree. Read each child's folder, mark every period, and decide whose family needs a call."
      </p>
    } else {
      <h1>"The {round.cases[0].pupil.family} twins"</h1>
      <p>
        "Their papers differ in just one fact. Mark both without a hint, and the rule counts as learned."
      </p>
    }
  </hgroup>
}
