// The desk's heading, which says what this round asks for and how far the clerk has come.
import ./course { Course }
import ./lessons
import ./mistakes { Stage, last_stage, syllabus }

table introduction(stage: Stage, spans_noon: Bool) -> Str {
  :basics    | _     => "The papers disagree. Read each child's folder, mark every period, and decide whose family needs a call. Press a stamp, or type its letter."
  :trips     | _     => "The coaches are out, and the late slips are cutting it fine. Check the head counts, and count the minutes."
  :half_days | true  => "Parents have started writing “morning” and “afternoon” in place of times."
  :half_days | false => "Parents have started writing “until lunch” and “after lunch” in place of times."
  :belated   | _     => "Old notes are turning up in coat pockets, so some lines are for earlier days. Check the dates, and the reasons."
  :sign_outs | _     => "Children are leaving during the day. Find their line in the sign-out book, and check who signed against their contact card."
}

fn instruction(progress: Course) -> Text {
  round = progress.round
  if round.is_handed_in {
    return "It's back from the head clerk. Choose a name to see what their papers prove."
  }

  match (round.aid(), round.kind) {
    (none, :register) => introduction(progress.stage, round.school.spans_noon())
    (none, :twins(_)) => "Their papers differ in just one fact. Mark both correctly without a hint, and the rule counts as learned."
    (some(:hint), :register) => "You've asked for a hint, so this register is only practice. Failing it still counts against you."
    (some(:hint), :twins(_)) => "You've asked for a hint, so this pair is only practice."
    (some(:corrections), _) =>
      "You've seen the corrections, so this try is only practice. Errors still count against you."
  }
}

pub view Briefing(progress: Course) {
  round = progress.round

  <header>
    <hgroup>
      <p class="stage eyebrow">
        "Stage {Int(progress.stage) + 1} of {Stage.all.size} · {progress.stage.title}"
      </p>
      <h1>
        if round.kind == :register {
          "Where was everyone today?"
        } else {
          "The {round.cases[0].pupil.family} twins"
        }
      </h1>
    </hgroup>
    <Stars progress={progress}/>
    <p class="instruction">{instruction(progress)}</p>
  </header>
}

// A gold star for each rule that's learned, and a mark against each one that's in doubt.
view Stars(progress: Course) {
  rules = syllabus(progress.round.school, last_stage)

  <a class="stars" href="/report" aria-label="Your progress">
    <span aria-hidden="true">
      for mistake in rules {
        standing = progress.card.standing(mistake)
        <i
          class={standing.name}
          data-tip="{lessons.title(mistake)}: {standing.label.lower_ascii()}"
        >
          match standing {
            :confirmed => "!"
            :suspected => "?"
            else => "★"
          }
        </i>
      }
    </span>
    <small>
      "{rules.count(it => progress.card.has_learned(it))} of {rules.size} rules learned"
    </small>
  </a>
}
