// Draws the ruled register.
import ./calendar { date_of }
import ./round { Round, Spot }

pub view Register(round: Round, cursor: Spot, on.point: Spot) {
  <div class="page" class.marking={not round.is_handed_in}>
    <table aria-label="Register">
      <thead>
        <tr>
          <th scope="col">"Pupil"</th>
          for period in 0..round.school.periods() {
            <th scope="col" class.after-lunch={period == round.school.morning_periods}>
              "{period + 1}"
            </th>
          }
          <th scope="col" class="call">"Family"</th>
        </tr>
      </thead>
      <tbody>
        for line, case in round.cases key line {
          <tr
            id="line-{line}"
            class.current={line == cursor.line}
            class.right={round.is_handed_in and round.is_right(line)}
          >
            <th scope="row">
              <button class="plain pupil" on.click={on.point(Spot { line, column: 0 })}>
                {case.pupil.full_name()}
              </button>
              if case.papers.day != round.today { <small>"for {date_of(case.papers.day)}"</small> }
            </th>
            for column in 0..=round.school.periods() {
              <td
                class.after-lunch={column == round.school.morning_periods}
                class.call={column == round.school.periods()}
              >
                <MarkBox
                  round={round}
                  spot={Spot { line, column }}
                  cursor={cursor}
                  on.point={on.point(Spot { line, column })}
                />
              </td>
            }
          </tr>
        }
      </tbody>
    </table>
  </div>
}

pub fn line_id(line: Int) -> Text { "line-{line}" }

pub fn box_id(spot: Spot) -> Text { "box-{spot.line}-{spot.column}" }

// What the box should have had, if the round has been handed in and the box is wrong.
fn correction(round: Round, spot: Spot) -> Text? {
  if not round.is_handed_in { return none }
  (entry, answer) = (round.entries[spot.line], round.answer(spot.line))
  if answer.codes.get(spot.column) is some(code) {
    if entry.codes[spot.column] == code { none } else { code.letter }
  } else if entry.call == answer.call {
    none
  } else {
    answer.call.label
  }
}

view MarkBox(round: Round, spot: Spot, cursor: Spot, on.point) {
  entry = round.entries[spot.line]
  is_call = spot.column == round.school.periods()
  written = if is_call { entry.call?.label } else { entry.codes[spot.column]?.letter }
  place = if is_call { "family" } else { "period {spot.column + 1}" }
  corrected = correction(round, spot)
  remark = corrected.map(right => ", should be {right}") else ""

  <button
    id="box-{spot.line}-{spot.column}"
    class="plain box"
    class.cursor={spot == cursor and not round.is_handed_in}
    class.wrong={corrected is not none}
    tabindex={if spot == cursor { 0 } else { -1 }}
    aria-label="{round.cases[spot.line].pupil.given}, {place}: {written else "blank"}{remark}"
    on.click={on.point()}
  >
    if written is some(mark) { <span class="mark" key={mark}>{mark}</span> }
    if corrected is some(right) { <ins>{right}</ins> }
  </button>
}
