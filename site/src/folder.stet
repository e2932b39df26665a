// Draws one child's papers. Every fact that a mark depends on has to be legible here.
import fields
import extra/data_table
import ./calendar { Day, Minute, clock_time, date_of }
import ./cast { Pupil }
import ./papers { Note, SignOut, Span, Trip }
import ./round { Case }
import ./school { Reason, School }

// The roll for `period` stands out from the rest.
pub view Folder(school: School, case: Case, period: Int? = none) {
  (pupil, day) = (case.pupil, case.papers.day)

  <section class="folder" aria-label="Papers for {pupil.full_name()}">
    <header><h2>{pupil.full_name()}</h2><span class="case-date">{date_of(day)}</span></header>
    <div class="contents">
      <Rolls school={school} ticks={case.papers.ticks} current={period}/>
      <div class="loose">
        if case.papers.slip is some(stamp) { <LateSlip pupil={pupil} stamp={stamp}/> }
        if case.papers.note is some(note) {
          <ParentNote school={school} pupil={pupil} day={day} note={note}/>
        }
        if case.papers.trip is some(trip) { <TripList pupil={pupil} trip={trip}/> }
        if case.papers.sign_out is some(entry) {
          <SignOutBook school={school} day={day} pupil={pupil} entry={entry}/>
          <ContactCard pupil={pupil}/>
        } else if not case.papers.has_slip_note_or_trip() {
          <p class="nothing-else">"No slip, note or trip list for {pupil.given}."</p>
        }
      </div>
    </div>
  </section>
}

view Rolls(school: School, ticks: [Bool], current: Int?) {
  <ol class="rolls" aria-label="Teachers' rolls">
    for period, is_ticked in ticks key period {
      <li class="roll" class.crossed={not is_ticked} class.current={period == current}>
        <b>"Period {period + 1}"</b>
        <span class="bell">{school.bells[period].label()}</span>
        <span class="tick" aria-hidden="true">
          if is_ticked { "✓" } else { "✗" }
        </span>
        <span class="seen">
          if is_ticked { "here" } else { "not here" }
        </span>
        <small>{cast.teacher(period)}</small>
      </li>
      if period + 1 == school.morning_periods { <li class="lunch">"lunch"</li> }
    }
  </ol>
}

view LateSlip(pupil: Pupil, stamp: Minute) {
  <article class="slip">
    <h3>"Late slip"</h3>
    <p class="hand">{pupil.full_name()}</p>
    <p class="stamp">"Front office · arrived" <time>{clock_time(stamp)}</time></p>
  </article>
}

table because(reason: Reason) -> Str {
  :illness  => "to rest a bad cold"
  :dentist  => "to see the dentist"
  :doctor   => "to see the doctor"
  :funeral  => "for a family funeral"
  :festival => "for a religious festival"
  :wedding  => "for a cousin's wedding"
  :holiday  => "for a family holiday"
  :birthday => "for a birthday outing"
}

pub fn span_words(school: School, span: Span) -> Text {
  match span {
    :all_day => "all day"
    :morning => if school.spans_noon() { "all morning" } else { "until lunch" }
    :afternoon => if school.spans_noon() { "all afternoon" } else { "after lunch" }
    :between(hours) => "from {clock_time(hours.from)} to {clock_time(hours.to)}"
  }
}

view ParentNote(school: School, pupil: Pupil, day: Day, note: Note) {
  is_belated = note.received > day

  <article class="note">
    <h3>"Note from home"</h3>
    <p class="hand">
      if is_belated {
        "On {date_of(day)}, {pupil.given} was away "
      } else {
        "Today {pupil.given} will be away "
      }
      <span class="span">{span_words(school, note.span)}</span>
      " "
      <span class="reason">{because(note.reason)}</span>
      if is_belated { ". This has been in a coat pocket!" } else { ". Many thanks," }
      <span class="signed">"J. {pupil.family}"</span>
    </p>
    <p class="stamp">"Received" <time>{date_of(note.received)}</time></p>
  </article>
}

view TripList(pupil: Pupil, trip: Trip) {
  <article class="trip">
    <h3>"Trip to {cast.destination(trip.hours)}"</h3>
    <p>"Off site " <time>{trip.hours.label()}</time></p>
    <ul>
      for i, (child, is_counted) in cast.trip_list(pupil, trip.is_counted) key i {
        <li>
          "{child.full_name()} "
          <span class="hand">
            if is_counted { "✓ on coach" } else { "✗ not counted" }
          </span>
        </li>
      }
    </ul>
  </article>
}

data BookRow { pupil: Text, out: Text, reason: Text, signed_by: Text, back: Text }
BookRow is fields.Fields

view SignOutBook(school: School, day: Day, pupil: Pupil, entry: SignOut) {
  live columns = [
    data_table.column("pupil", "Pupil", sortable: false),
    data_table.column("out", "Out", sortable: false),
    data_table.column("reason", "Reason", sortable: false),
    data_table.column("signed_by", "Signed by", sortable: false),
    data_table.column("back", "Back", sortable: false),
  ]
  live rows = cast.book_page(school, day, pupil, entry).map(line => BookRow {
    pupil: line.pupil,
    out: clock_time(line.out),
    reason: line.reason.label,
    signed_by: line.signed_by,
    back: line.back.map(back => clock_time(back)) else "—",
  })

  live table = data_table.table(@rows, row => row.pupil, @columns)

  <article class="sign-outs">
    <h3>"Sign-out book"</h3>
    <data_table.Table table={@table} label="Sign-out book" cards={false}/>
  </article>
}

view ContactCard(pupil: Pupil) {
  <article class="contacts">
    <h3>"Contact card"</h3>
    <p>"May collect {pupil.full_name()}:"</p>
    <ul>
      for name in cast.contact_card(pupil) { <li>{name}</li> }
    </ul>
  </article>
}
