// The form in which a clerk matches the rules and the bells to their own school's.
import router
import widgets/dialog
import widgets/toasts
import ./consent { Consent }
import ./draft { Draft }
import ./frame { Frame }
import ./office
import ./school { Reason, larkfield, max_periods, min_periods }

pub view Settings() at "/rules" in Frame {
  var opened_with = office.rules
  var draft = Draft(office.rules)
  live is_changed = @draft != Draft(office.rules)
  live problem = problem_with(@draft)

  task guard_changes {
    run while @is_changed

    await router.ask_before_leaving("Leave without saving your changes?")
  }

  action save() {
    skip if running

    school = @draft.to_school() catch _ { return }

    // Another tab can save while either question is open, so each answer is followed by a new look.
    var replaced = @opened_with, consent = Consent()
    while office.change_school(school, replaced, consent) is some(refusal) {
      if refusal == :needs_consent {
        detail = "It was dealt under the old rules, so you'll get a fresh one."
        if not await consent.ask(office.progress.round, detail) { return }
      } else {
        replaced = office.rules
        detail = "They were saved in another tab, after you opened this form."
        if not await dialog.confirm("Replace the newer rules?", detail, accept: "Replace them") {
          return
        }
      }
    }

    if office.is_saved() {
      toasts.show("Saved. Here's a fresh register under your rules.", kind: :success)
    } else {
      warn_of_unsaved_rules()
    }

    router.push("/")
  }

  <title>"School rules"</title>
  <main>
    <form class="sheet-of-paper" on.submit={save()}>
      <header>
        <h1>"School rules"</h1>
        <p class="muted">
          "Make the drill match your own school. The cases, the handbook and the lessons all follow. If you change a rule that you've learned, you'll be tested on it again."
        </p>
      </header>
      <div class="halves">
        <Policy draft={edit @draft}/>
        <Bells draft={edit @draft}/>
      </div>
      <footer>
        <p class="problem" role="status">{@problem else ""}</p>
        <button type="button" class="ghost" on.click={@draft = Draft(larkfield())}>
          "Use Larkfield's rules"
        </button>
        <button class="primary" disabled={not @is_changed or @problem is not none}>
          "Save rules"
        </button>
      </footer>
    </form>
  </main>
}

// Only a toast that has a button can be taken down again.
action warn_of_unsaved_rules() {
  restart if running

  words =
    "Your rules couldn't be saved, so a reload will lose them. Here's a fresh register under them."
  _ = await toasts.show_with_button(words, "OK", kind: :warning, duration: 0s)
}

// The next save that works includes the rules.
task withdraw_warning {
  run while office.is_saved()

  warn_of_unsaved_rules.stop()
}

fn problem_with(draft: Draft) -> Text? {
  _ = draft.to_school() catch problem { return problem.words }
  none
}

view Policy(edit draft: Draft) {
  <section>
    <h2>"Office rules"</h2>
    <label>"School name" <input maxlength="40" value={edit @draft.name}/></label>
    <label class="figure">
      "Minutes of grace after a bell" <input inputmode="numeric" value={edit @draft.grace}/>
    </label>
    <label class="figure">
      "Minutes until the register closes"
      <input inputmode="numeric" value={edit @draft.closes_after}/>
    </label>
    <label class="figure">
      "School days to send a note" <input inputmode="numeric" value={edit @draft.note_days}/>
    </label>
    <label>
      <input type="checkbox" role="switch" checked={edit @draft.calls_about_lates}/>
      "Call home about lateness"
    </label>
    <fieldset>
      <legend>"Besides medical reasons, a note or a sign-out can excuse"</legend>
      for reason in Reason.all if not reason.is_medical {
        <label>
          <input type="checkbox" checked={edit @draft.accepts[Int(reason)]}/>{reason.label}
        </label>
      }
    </fieldset>
  </section>
}

view Bells(edit draft: Draft) {
  <section>
    <h2>"Bells"</h2>
    for i in 0..@draft.bells.size {
      <div class="bell">
        <span>"Period {i + 1}"</span>
        <input type="time" aria-label="Period {i + 1} starts" value={edit @draft.bells[i].from}/>
        <input type="time" aria-label="Period {i + 1} ends" value={edit @draft.bells[i].to}/>
      </div>
      if i + 1 == @draft.morning_periods { <p class="lunch eyebrow">"Lunch"</p> }
    }
    <div class="row">
      <button
        type="button"
        class="small"
        disabled={@draft.bells.size == max_periods}
        on.click={@draft.add_period()}
      >
        "Add a period"
      </button>
      <button
        type="button"
        class="small"
        disabled={@draft.bells.size == min_periods}
        on.click={@draft.remove_period()}
      >
        "Remove the last"
      </button>
    </div>
    <label class="figure">
      "Lunch comes after period"
      <select value={edit @draft.morning_periods}>
        for count in 1..@draft.bells.size { <option value="{count}">"{count}"</option> }
      </select>
    </label>
  </section>
}
