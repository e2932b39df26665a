// Lays two twins' days one above the other, and names the one fact that separates them.
import ./calendar { Hours, Minute, clock_time, date_of }
import ./folder { span_words }
import ./marking { right_marking }
import ./papers { Papers, Span }
import ./round { Round }
import ./school { School }
import ./twins { Fact, differences }

pub view Comparison(round: Round) {
  fact = differences(round.cases[0].papers, round.cases[1].papers)[0]

  <figure>
    <figcaption>"The one fact"</figcaption>
    for line, case in round.cases key line {
      <div class="twin">
        <p class="fact">
          <b>"{case.pupil.given}: "</b><mark>{describe(round.school, fact, case.papers)}</mark>
        </p>
        <Timeline school={round.school} papers={case.papers}/>
      </div>
    }
  </figure>
}

fn describe(school: School, fact: Fact, papers: Papers) -> Text {
  match fact {
    :day => "the papers are for {date_of(papers.day)}"
    :roll(period) =>
      "{if papers.ticks[period] { "here" } else { "not here" }} in period {period + 1}"
    :slip => papers.slip.map(stamp => "stamped in at {clock_time(stamp)}") else "no late slip"
    :note | :note_span =>
      papers.note.map(note => "the note says “{span_words(school, note.span)}”") else "no note"
    :note_reason => papers.note.map(note => "away for {note.reason.label}") else "no note"
    :note_received =>
      papers.note.map(note => "the note came on {date_of(note.received)}") else "no note"
    :trip | :trip_hours => papers.trip.map(trip => "a trip, {trip.hours.label()}") else "no trip"
    :head_count => if papers.trip?.is_counted == true {
      "counted onto the coach"
    } else {
      "not counted"
    }
    :sign_out | :time_out =>
      papers.sign_out.map(entry => "signed out at {clock_time(entry.out)}") else "not signed out"
    :sign_out_reason =>
      papers.sign_out.map(entry => "signed out for {entry.reason.label}") else "not signed out"
    :signed_by => if papers.left_with_non_contact() {
      "signed out by someone who isn't on the contact card"
    } else {
      "signed out by a contact"
    }
    :time_back => papers.sign_out?.back.map(back => "signed back in at {clock_time(back)}")
      else "not signed back in"
  }
}

view Timeline(school: School, papers: Papers) {
  marking = right_marking(school, papers)

  <div class="timeline">
    <div class="track" class.stacked={papers.sign_out is not none and papers.note is not none}>
      if papers.note is some(note) {
        <Bar school={school} hours={hours_of(school, note.span)} class="paper">"note"</Bar>
      }
      if papers.trip is some(trip) {
        <Bar school={school} hours={trip.hours} class="paper">"trip"</Bar>
      }
      if papers.sign_out is some(entry) {
        hours = Hours { from: entry.out, to: entry.back else school.hours().to }
        <Bar school={school} hours={hours} class="paper out">"out"</Bar>
      }
      for period, code in marking.codes key period {
        <Bar school={school} hours={school.bells[period]} class="period {code.name}">
          {code.letter}
        </Bar>
      }
      if papers.slip is some(stamp) {
        <span class="pin" style.left="{percent_through(school, stamp)}%">"slip"</span>
      }
    </div>
    <b class="outcome" class.alarm={marking.call == :alarm}>{marking.call.label}</b>
  </div>
}

view Bar(school: School, hours: Hours, children: view(), ...span) {
  (left, right) = (percent_through(school, hours.from), percent_through(school, hours.to))
  <span ... style.left="{left}%" style.width="{right - left}%">children()</span>
}

fn percent_through(school: School, minute: Minute) -> F64 {
  day = school.hours()
  F64(minute - day.from) * 100.0 / F64(day.length())
}

fn hours_of(school: School, span: Span) -> Hours {
  match span {
    :all_day => school.hours()
    :morning => Hours { ..school.hours(), to: school.lunch().from }
    :afternoon => Hours { ..school.hours(), from: school.lunch().to }
    :between(hours) => hours
  }
}
