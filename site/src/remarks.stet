// What the head clerk writes in red pen under a round that's been handed in.
import icons { Icon }
import ./course { Course }
import ./round { Round, pass_percent }

pub view Remarks(progress: Course, on.next) {
  <section class="remarks" aria-label="Red pen" tabindex="-1" autofocus>
    <Result round={progress.round}/>
    <footer>
      <button class="primary next" on.click={on.next()}>
        {next_label(progress)}<Icon name={icons.arrow_right}/>
      </button>
      <span class="signature">"Mrs Pell, head clerk"</span>
    </footer>
  </section>
}

fn next_label(progress: Course) -> Text {
  if not progress.due.is_empty() { return "Next: twin cases" }
  if progress.promotion() is some(stage) { "Move up: {stage.title}" } else { "Next register" }
}

view Result(round: Round) {
  needed = (round.cases.size * pass_percent).ceil_div(100)
  overlooked = round.lines()
    .filter(line => round.overlooks(line))
    .map(line => round.cases[line].pupil.full_name())

  <header>
    <p class="score">
      "{round.right_lines()} of {round.cases.size} lines right. You need {needed}."
    </p>
    <strong class="verdict" class.passed={round.passes()}>
      if round.passes() { "Passed" } else { "Failed" }
    </strong>
  </header>
  if not overlooked.is_empty() {
    <p class="overlooked">
      "No adult can account for {overlooked.join(" or ")}, and you didn't raise the alarm. That alone fails the round."
    </p>
  }
}
