// What a clerk may look up without it counting as a hint: a card of the school's figures, and the
// handbook. The handbook's words have to say what the clauses in handbook.stet do.
import icons { Icon }
import widgets/dialog
import widgets/shortcuts
import ./evidence { minutes, school_days }
import ./lessons { accepted_reasons }
import ./school { School }
import ./stamps

pub view DeskCard(school: School) {
  var is_open = false

  <aside class="desk-card" aria-label="At this school">
    <header>
      <h2>"At this school"</h2>
      <button class="small" on.click={@is_open = true}>
        <Icon name={icons.book_open}/>"Open the handbook"
      </button>
    </header>
    <ul>
      <li>
        "On time up to "
        <b>{minutes(school.grace)}</b>
        " after a bell, and late up to "
        <b>{minutes(school.closes_after)}</b> "."
      </li>
      <li>"Notes are due within " <b>{school_days(school.note_days)}</b> "."</li>
      <li>"They can excuse {accepted_reasons(school)}."</li>
    </ul>
  </aside>
  if @is_open {
    <dialog.Sheet side={:left} aria-label="Office handbook" on.close={@is_open = false}>
      <div class="handbook">
        <header>
          <h2>"Office handbook"</h2>
          <button class="small" on.click={@is_open = false}>"Close"</button>
        </header>
        <Clauses school={school}/>
        <h3>"Keys"</h3>
        <shortcuts.Sheet commands={stamps.commands()}/>
      </div>
    </dialog.Sheet>
  }
}

view Clauses(school: School) {
  <p class="muted">"Reading this never counts as a hint."</p>
  <h3>"For each period, use the first that applies"</h3>
  <ol>
    <li>
      <b>"Trips. "</b>
      "Mark T if a trip overlaps the period, and the child was counted onto the coach."
    </li>
    <li>
      <b>"The sign-out book. "</b>
      "Whatever the rolls say, it settles each period that starts at or after the time out, up to and including the one that the child returns for. "
      "The time back settles that one just as a late slip would, and the others are absences."
    </li>
    <li>
      <b>"Late slips. "</b>
      "Whatever the rolls say, the stamp settles the period that the child arrived for, and any period before it is an absence. "
      "Count from the bell. Up to {minutes(school.grace)} is P, up to {minutes(school.closes_after)} is L, and any later is an absence."
    </li>
    <li><b>"Rolls. "</b> "A tick is P, and a cross is an absence."</li>
  </ol>
  <h3>"An absence that the book settles is E, with no note, if both of these hold"</h3>
  <ul>
    <li>"The adult who signed is on the child's contact card. A family name proves nothing."</li>
    <li>"The book's reason is {accepted_reasons(school)}."</li>
  </ul>
  <h3>"Failing that, any absence is E if all of these hold, and otherwise U"</h3>
  <ul>
    <li>
      "A note covers any part of the period. "
      if school.spans_noon() {
        "The morning is every period before lunch, and the afternoon is the rest."
      } else {
        "The words “until lunch” mean every period before lunch, and “after lunch” the rest."
      }
    </li>
    <li>"Its reason is {accepted_reasons(school)}."</li>
    <li>
      "It came no more than {school_days(school.note_days)} after the absence. Weekends aren't school days."
    </li>
  </ul>
  <h3>"For the family, use the first that applies"</h3>
  <ol>
    <li>
      <b>"Alarm. "</b>
      "Someone who isn't on the card signed the child out, and they haven't signed back in, whatever any note or tick says. "
      "Or there's an absence that no note covers, not even a refused one, and no teacher, trip leader or office stamp has seen the child since. "
      "Both of the book's times count as stamps. A contact's signature covers the book's periods, even if its reason is refused, but no later absence."
    </li>
    <li>
      <b>"Call home. "</b> if school.calls_about_lates {
        "The line has a U or an L, "
      } else {
        "The line has a U, "
      }
      "or someone who isn't on the card signed the child out."
    </li>
    <li><b>"No call. "</b> "Everyone else."</li>
  </ol>
}
