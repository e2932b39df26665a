// Draws the ruled register.
import ./calendar { date_of }
import ./round { Round, Spot }

pub view Register(round: Round, cursor: Spot, on.point: Spot) {
  <div class="page">
    <table aria-label="Register">
      <thead>
        <tr>
          <th scope="col">"Pupil"</th>
          for period in 0..round.school.periods() {
            <th scope="col" class.after-lunch={period == round.school.morning_periods}>
              "{period + 1}"
            </th>
          }
          <th scope="col" class="call">"Family"</th>
        </tr>
      </thead>
      <tbody>
        for line, case in round.cases key line {
          <tr class.current={line == cursor.line}>
            <th scope="row">
              <button class="plain pupil" on.click={on.point(Spot { line, column: 0 })}>
                {case.pupil.full_name()}
              </button>
              if case.papers.day != round.today { <small>"for {date_of(case.papers.day)}"</small> }
            </th>
            for column in 0..=round.school.periods() {
              <td
                class.after-lunch={column == round.school.morning_periods}
                class.call={column == round.school.periods()}
              ></td>
            }
          </tr>
        }
      </tbody>
    </table>
  </div>
}
