// What the head clerk writes in red pen under a round that's been handed in.
import icons { Icon }
import ./comparison { Comparison }
import ./course { Course }
import ./diagnosis { verdict }
import ./lessons
import ./mistakes { Mistake }
import ./round { Aid, Round, pass_percent }

pub view Remarks(progress: Course, on.next, on.try_again) {
  <section class="remarks" aria-label="Red pen" tabindex="-1" autofocus>
    <Result round={progress.round}/>
    <Hunches progress={progress}/>
    match progress.round.kind {
      :register => <Plan progress={progress}/>
      :twins(mistake) => <Lesson round={progress.round} mistake={mistake}/>
    }
    if progress.is_complete() {
      <p class="farewell">
        "That's every rule learned. The register is yours. Carry on for as long as you like."
      </p>
    } else if progress.lacks_only_pass() {
      <p class="owed">
        "That's every rule so far, but you still have to pass a register without a hint."
      </p>
    }
    <footer>
      <button class="primary next" on.click={on.next()}>
        {next_label(progress)}<Icon name={icons.arrow_right}/>
      </button>
      if progress.round.can_try_again() {
        <button on.click={on.try_again()}>"Try it again"</button>
      }
      <span class="signature">"Mrs Pell, head clerk"</span>
    </footer>
  </section>
}

fn next_label(progress: Course) -> Text {
  if not progress.due.is_empty() { return "Next: twin cases" }
  if progress.promotion() is some(stage) { "Move up: {stage.title}" } else { "Next register" }
}

view Result(round: Round) {
  needed = (round.cases.size * pass_percent).ceil_div(100)
  overlooked = round.lines()
    .filter(line => round.overlooks(line))
    .map(line => round.cases[line].pupil.full_name())

  <header>
    <p class="score">
      "{round.right_lines()} of {round.cases.size} lines right. You need {needed}."
    </p>
    <strong class="verdict" class.passed={round.passes()}>
      if round.passes() { "Passed" } else { "Failed" }
    </strong>
  </header>
  if not overlooked.is_empty() {
    <p class="overlooked">
      "No adult can account for {overlooked.join(" or ")}, and you didn't raise the alarm. That alone fails the round."
    </p>
  }
  if round.kind == :register and round.passes() and round.aid() is some(aid) {
    <p>{on_aided_register(aid)}</p>
  }
}

table on_aided_register(aid: Aid) -> Str {
  :hint        => "You had a hint, so this register is only practice."
  :corrections => "You'd seen the corrections, so this try is only practice."
}

view Hunches(progress: Course) {
  round = progress.round

  for hunch in progress.hunches() {
    lines = round.lines().filter(line => hunch.explains.any(spot => spot.line == line))
    names = lines.map(line => round.cases[line].pupil.given).join(" and ")
    <p class="hunch">
      "From how you marked {names}, I suspect you think that "
      <u>{lessons.belief(hunch.mistake)}</u> "."
    </p>
  }
}

view Plan(progress: Course) {
  round = progress.round

  <p class="plan">
    if not progress.hunches().is_empty() {
      "It may have been a one-off. Twin cases will tell me."
    } else if round.right_lines() < round.cases.size {
      "I can't see a pattern in these errors. Choose a name to see what their papers prove."
    } else if progress.due.is_empty() {
      "Not a mark out of place."
    } else {
      "Not a mark out of place. Now show me that it wasn't luck."
    }
  </p>
}

view Lesson(round: Round, mistake: Mistake) {
  <p class="finding">
    match verdict(round, mistake) {
      :learned => "Both right, and no hints. I'm marking this rule as learned."
      :helped(aid) => "{on_aided_twins(aid)}"
      :confirmed => "So you do think that {lessons.belief(mistake)}. It will come round again."
      :muddled => "These errors don't settle the rule that I was testing. It will come round again."
    }
  </p>
  <Comparison round={round}/>
  <p class="lesson">
    <u>"{lessons.title(mistake)}."</u> " {lessons.lesson(mistake, round.school)}"
  </p>
}

table on_aided_twins(aid: Aid) -> Str {
  :hint        => "Both right, but with a hint, so this pair doesn't count toward learning the rule."
  :corrections => "Both right, but you'd seen the corrections, so this pair doesn't count toward learning the rule."
}
