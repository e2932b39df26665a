// The sheet that proves one child's marking from their papers, once a round is handed in.
import ./evidence
import ./round { Round }

pub view Workings(round: Round, line: Int) {
  require round.is_handed_in

  (case, entry) = (round.cases[line], round.entries[line])
  call = round.answer(line).call

  <section class="workings">
    <h2>"What {case.pupil.given}'s papers prove"</h2>
    <ol>
      for step in evidence.steps(round.school, case.papers) {
        <li class.missed={entry.codes[step.first..step.last + 1].any(code => code != step.code)}>
          <span class="when">
            if step.first == step.last {
              "Period {step.first + 1}"
            } else {
              "Periods {step.first + 1}–{step.last + 1}"
            }
          </span>
          <b>{step.code.label}</b>
          <span class="why">{step.words}</span>
        </li>
      }
      <li class.missed={entry.call != call}>
        <span class="when">"Family"</span>
        <b>{call.label}</b>
        <span class="why">{evidence.for_call(round.school, case.papers)}</span>
      </li>
    </ol>
  </section>
}
