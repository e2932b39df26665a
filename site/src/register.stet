// Draws the ruled register.
import ./calendar { date_of }
import ./round { Mark, Round, Spot }

pub view Register(round: Round, cursor: Spot, on.point: Spot) {
  <div class="page" class.marking={not round.is_handed_in}>
    <table aria-label="Register">
      <thead>
        <tr>
          <th scope="col">"Pupil"</th>
          for period in 0..round.school.periods() {
            <th scope="col" class.after-lunch={period == round.school.morning_periods}>
              "{period + 1}"
            </th>
          }
          <th scope="col" class="call">"Family"</th>
        </tr>
      </thead>
      <tbody>
        for line, case in round.cases key line {
          <tr
            id={line_id(line)}
            class.current={line == cursor.line}
            class.right={round.is_handed_in and round.is_right(line)}
          >
            <th scope="row">
              <button class="plain pupil" on.click={on.point(Spot { line, column: 0 })}>
                {case.pupil.full_name()}
              </button>
              if case.papers.day != round.today { <small>"for {date_of(case.papers.day)}"</small> }
            </th>
            for spot in round.spots_on(line) key spot.column {
              <td
                class.after-lunch={spot.column == round.school.morning_periods}
                class.call={round.box_at(spot) == :call}
              >
                <MarkBox round={round} spot={spot} cursor={cursor} on.point={on.point(spot)}/>
              </td>
            }
          </tr>
        }
      </tbody>
    </table>
  </div>
}

pub fn line_id(line: Int) -> HtmlName { "line-{line}" }

pub fn box_id(spot: Spot) -> HtmlName { "box-{spot.line}-{spot.column}" }

fn text_of(mark: Mark) -> Text {
  match mark {
    :code(code) => code.letter
    :call(call) => call.label
  }
}

// What the box should have had, if the round has been handed in and the box is wrong.
fn correction(round: Round, spot: Spot) -> Text? {
  if not round.is_handed_in { return none }
  right = round.mark_by(round.answer(spot.line), spot)
  if round.written_at(spot) == right { none } else { text_of(right) }
}

view MarkBox(round: Round, spot: Spot, cursor: Spot, on.point) {
  written = round.written_at(spot).map(mark => text_of(mark))
  place = if round.box_at(spot) is :period(period) { "period {period + 1}" } else { "family" }
  corrected = correction(round, spot)
  remark = corrected.map(right => ", should be {right}") else ""

  <button
    id={box_id(spot)}
    class="plain box"
    class.cursor={spot == cursor and not round.is_handed_in}
    class.wrong={corrected is not none}
    tabindex={if spot == cursor { 0 } else { -1 }}
    aria-label="{round.cases[spot.line].pupil.given}, {place}: {written else "blank"}{remark}"
    on.click={on.point()}
  >
    if written is some(mark) { <span class="mark" key={mark}>{mark}</span> }
    if corrected is some(right) { <ins>{right}</ins> }
  </button>
}
