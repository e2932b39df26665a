// A second clerk, who works out a marking from nothing but the words on the screen. It shares no
// code with the page, so it tests that the papers shown are enough to prove the page's answer.
import test_tabs { BrowserTab, css }

// The mistakes about the sign-out book that this clerk can be told to make.
pub type Belief = trusts_ticks | excuses_rest_of_day | trusts_any_adult

// The defaults are Larkfield's rules, as its handbook states them.
pub data Policy {
  grace: Int = 5,
  closes_after: Int = 25,
  note_days: Int = 3,
  good_reasons: List<Text> = ["cold", "dentist", "doctor", "funeral", "festival"],
  calls_about_lates: Bool = false,
  belief: Belief? = none,
}

// `follows` is when the period before this one ended.
data Period { follows: Int, from: Int, to: Int, is_ticked: Bool, is_morning: Bool }

data Entry { out: Int, back: Int?, is_by_contact: Bool, has_good_reason: Bool }

const end_of_day = 24 * 60

// The open folder's answer, such as "ULPPPP C".
pub fn read_folder(tab: BrowserTab, policy: Policy) -> Text {
  var arrival = text_of(tab, ".slip time").map(time => minutes(time))
  (trip, span) = (counted_trip(tab), text_of(tab, ".note .span") else "")
  is_note_good = not span.is_empty() and has_good_note(tab, policy)
  entry = own_entry(tab, policy)
  var codes = "", is_lost = false, has_left = false, is_out = false
  for period in periods(tab) {
    // From the time out, the child is waited for just as a latecomer is.
    if entry is some(it) and not has_left and it.out <= period.from {
      (has_left, is_lost) = (true, false)
      if (it.back else end_of_day) >= period.follows {
        (is_out, arrival) = (true, it.back else end_of_day)
      }
    }

    var code = if period.is_ticked and arrival is none { "P" } else { "U" }
    var is_stamped = false
    if arrival is some(time) and time < period.to {
      delay = time - period.from
      code = if delay <= policy.grace {
        "P"
      } else if delay <= policy.closes_after {
        "L"
      } else {
        "U"
      }

      (arrival, is_stamped) = (none, true)
    }

    if is_out and period.is_ticked and policy.belief == Belief.trusts_ticks { code = "P" }
    if trip is some(hours) and touches(hours, period) { code = "T" }
    is_noted = is_covered(span, period)
    is_covered_by_book = is_out or (has_left and policy.belief == Belief.excuses_rest_of_day)
    is_with_contact = is_covered_by_book and entry?.is_by_contact == true
    if code != "U" or is_stamped {
      is_lost = false
    } else if not is_noted and not is_with_contact {
      is_lost = true
    }

    is_excused = (is_noted and is_note_good) or (is_with_contact and entry?.has_good_reason == true)
    codes.add(if code == "U" and is_excused { "E" } else { code })
    if is_stamped { is_out = false }
  }

  var needs_call = codes.contains("U") or (policy.calls_about_lates and codes.contains("L"))
  if entry is some(it) {
    // They left during the last period, so the office has seen them since any cross.
    if not has_left { is_lost = false }
    if not it.is_by_contact { (needs_call, is_lost) = (true, is_lost or it.back is none) }
  }

  codes + if is_lost { " A" } else if needs_call { " C" } else { " N" }
}

fn text_of(tab: BrowserTab, selector: Str) -> Text? { tab.texts(css(selector)).first() }

fn number(text: Str) -> Int { text.to_int() else panic("that isn't a number") }

fn minutes(time: Str) -> Int {
  number(time[..time.size - 3]) * 60 + number(time[time.size - 2..])
}

fn range(text: Str) -> (Int, Int) {
  ends = text.split_text("–").list()
  (minutes(ends[0]), minutes(ends[1]))
}

fn touches(hours: (Int, Int), period: Period) -> Bool {
  max(hours.0, period.from) < min(hours.1, period.to)
}

fn periods(tab: BrowserTab) -> List<Period> {
  (bells, seen) = (tab.texts(css(".roll .bell")), tab.texts(css(".roll .seen")))
  before_lunch = bells.size - tab.count(css(".lunch ~ .roll"))
  List.filled_by(bells.size, i => {
    (from, to) = range(bells[i])
    follows = if i == 0 { 0 } else { range(bells[i - 1]).1 }
    Period { follows, from, to, is_ticked: seen[i] == "here", is_morning: i < before_lunch }
  })
}

fn counted_trip(tab: BrowserTab) -> (Int, Int)? {
  name = try text_of(tab, ".folder h2")
  if not tab.texts(css(".folder .trip li")).has("{name} ✓ on coach") { return none }
  range(try text_of(tab, ".trip time"))
}

// This child's line of the sign-out book, which calls a cold an illness.
fn own_entry(tab: BrowserTab, policy: Policy) -> Entry? {
  cells = tab.texts(css(".sign-outs td"))
  if cells.is_empty() { return none }
  name = try text_of(tab, ".folder h2")
  at = cells.find(name) else panic("this child isn't in the book")
  (out, reason, signed_by, back) = (cells[at + 1], cells[at + 2], cells[at + 3], cells[at + 4])
  Entry {
    out: minutes(out),
    back: if back == "—" { none } else { minutes(back) },
    is_by_contact: tab.texts(css(".contacts li")).has(signed_by)
      or policy.belief == Belief.trusts_any_adult,
    has_good_reason: reason == "illness" or policy.good_reasons.any(word => reason.contains(word)),
  }
}

fn is_covered(span: Str, period: Period) -> Bool {
  match span {
    "" => false
    "all day" => true
    "all morning" | "until lunch" => period.is_morning
    "all afternoon" | "after lunch" => not period.is_morning
    else => touches(range(span.replace("from ", "").replace(" to ", "–")), period)
  }
}

fn has_good_note(tab: BrowserTab, policy: Policy) -> Bool {
  reason = tab.texts(css(".note .reason"))[0]
  dates = tab.texts(css(".case-date, .note time"))
  policy.good_reasons.any(word => reason.contains(word))
    and school_day(dates[1]) - school_day(dates[0]) <= policy.note_days
}

// Counts the weekdays from Monday 7 Sep to a date such as "Friday 2 Oct".
fn school_day(date: Str) -> Int {
  words = date.split(' ').list()
  days = number(words[1]) - 7 + match words[2] {
    "Sep" => 0
    "Oct" => 30
    "Nov" => 61
    else => 91
  }

  days - days / 7 * 2
}
