// The report card, which shows the confusions that remain.
import fields
import router
import extra/data_table
import widgets/dialog
import ./consent { Consent }
import ./course { Course }
import ./frame { Frame }
import ./lessons
import ./mistakes { Mistake, last_stage, syllabus }
import ./office

pub view Report() at "/report" in Frame {
  progress = office.progress

  <title>"Report card"</title>
  <main class="sheet-of-paper">
    <header>
      <p class="eyebrow">"{office.rules.name} · Attendance office"</p>
      <h1>"Report card"</h1>
    </header>
    <Figures progress={progress}/>
    <Confusions progress={progress}/>
    <RuleTable progress={progress}/>
    <footer>
      <button on.click={Window.print()}>"Print"</button>
      <button class="ghost danger" on.click={start_over()}>"Start over"</button>
    </footer>
  </main>
}

action start_over() {
  skip if running

  detail = "This wipes your report card. Your school's rules and bells stay as they are."
  if await dialog.confirm(
    "Start the course again?",
    detail,
    accept: "Wipe it",
    is_destructive: true,
  ) {
    office.start_over()
    router.push("/")
  }
}

action practice(mistake: Mistake) {
  skip if running

  var consent = Consent()
  while office.practice(mistake, consent) is not none {
    detail = "The marks that you've made on it will be lost."
    if not await consent.ask(office.progress.round, detail) { return }
  }

  router.push("/")
}

view Figures(progress: Course) {
  (history, registers) = (progress.history, progress.registers())
  rules = syllabus(progress.round.school, last_stage)
  missing = history.sum(it => it.missing)

  <dl class="stats">
    <Figure
      label="Rules learned"
      part={rules.count(it => progress.card.has_learned(it))}
      whole={rules.size}
    />
    <Figure
      label="Registers passed"
      part={registers.count(it => it.has_passed)}
      whole={registers.size}
    />
    <Figure
      label="Lines right"
      part={history.sum(it => it.right_lines)}
      whole={history.sum(it => it.lines)}
    />
    <Figure
      label="Missing children noticed"
      part={missing - history.sum(it => it.overlooked)}
      whole={missing}
    />
  </dl>
}

view Figure(label: Str, part: Int, whole: Int) {
  <div>
    <dt>{label}</dt>
    <dd>
      if whole == 0 { "None yet" } else { "{part} of {whole}" }
    </dd>
  </div>
}

view Confusions(progress: Course) {
  troubles = progress.confusions()

  <section class="confusions">
    <h2>"Confusions that remain"</h2>
    for mistake in troubles {
      verb = if progress.card.standing(mistake) == :confirmed { "Thinks" } else { "May think" }
      <p>"{verb} that {lessons.belief(mistake)}."</p>
    }
    if progress.is_complete() {
      <p>"None at all. Ready for the real register."</p>
    } else if progress.lacks_only_pass() {
      <p>"None, but you still have to pass a register without a hint."</p>
    } else if progress.history.is_empty() {
      <p>"Too soon to say. Hand in a register, and we'll see."</p>
    } else if troubles.is_empty() {
      <p>"None that I can name, but there's more of the course to go."</p>
    }
  </section>
}

data Row { mistake: Mistake, stage: Text, standing: Text, can_practice: Bool }
Row is fields.Fields

fn row_for(progress: Course, mistake: Mistake) -> Row {
  (matters, is_open) =
    (mistake.matters_at(progress.round.school), mistake.is_open_at(progress.stage))
  standing = if not matters {
    "Not at this school"
  } else if is_open {
    progress.card.standing(mistake).label
  } else {
    "Still to come"
  }

  Row {
    mistake,
    stage: "{Int(mistake.stage) + 1} · {mistake.stage.title}",
    standing,
    can_practice: matters and is_open,
  }
}

view RuleTable(progress: Course) {
  live columns = [
    data_table.column("mistake", "Rule", sortable: false),
    data_table.column("stage", "Stage"),
    data_table.column("standing", "Standing"),
    data_table.actions_column("Practice", width: 110),
  ]
  live rows = Mistake.all.map(mistake => row_for(progress, mistake))
  live table = data_table.table(@rows, row => row.mistake.name, @columns)

  <data_table.Table table={@table} label="Rules">
    view cell(row, field) {
      title = lessons.title(row.mistake)
      match field {
        "mistake" => <span class="rule">{title}</span>
        "stage" => <span class="muted">{row.stage}</span>
        "standing" => <span
          class="standing"
          data-standing={if row.can_practice { progress.card.standing(row.mistake).name }}
        >
          {row.standing}
        </span>
        else => if row.can_practice {
          <button class="small" aria-label="Practice: {title}" on.click={practice(row.mistake)}>
            "Practice"
          </button>
        }
      }
    }
  </data_table.Table>
}
