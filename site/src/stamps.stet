// The stamps that write in the register, and the keys that do the same.
import widgets/shortcuts { Command }
import ./marking { Call, Code }
import ./pen { Stroke }
import ./round { Round, Spot }
import ./school { School }

pub type Key = write(Stroke) | move(down: Int, across: Int) | hint

pub fn commands() -> List<Command<Key>> {
  codes = Code.all.map(code => command(:write(:code(code)), code.label, code.letter))
  calls = Call.all.map(call => command(:write(:call(call)), call.label, call.letter))
  codes + calls + [
    command(:write(:ditto), "Ditto to the end of the line", "d"),
    command(:write(:erase), "Erase", "backspace"),
    command(:hint, "Hint for this box", "h"),
    command(:move(0, -1), "Previous box", "left"),
    command(:move(0, 1), "Next box", "right"),
    command(:move(-1, 0), "Previous pupil", "up"),
    command(:move(1, 0), "Next pupil", "down"),
  ]
}

// The stamps show capitals, so each letter works with Shift too. The handbook lists it only once.
pub fn commands_in_either_case() -> List<Command<Key>> {
  letters = commands().filter(it => it.keys.size == 1)
  commands() + letters.map(it => command(it.id, it.label, "shift+{it.keys}"))
}

fn command(id: Key, label: Str, keys: Str) -> Command<Key> {
  Command { id, label, keys: keys.lower_ascii() }
}

table code_caption(code: Code) -> Str {
  :present   => "in on time"
  :late      => "in, but late"
  :trip      => "out with staff"
  :excused   => "good note or book entry"
  :unexcused => "no good excuse"
}

fn call_caption(school: School, call: Call) -> Text {
  match call {
    :no_call => "nothing to raise"
    :home => if school.calls_about_lates {
      "any U or L, or left with a non-contact"
    } else {
      "any U, or left with a non-contact"
    }
    :alarm => "missing, or still with a non-contact"
  }
}

pub view Stamps(round: Round, cursor: Spot, on.write: Stroke) {
  <div class="stamps">
    <div role="group" aria-label="Codes">
      for code in Code.all {
        <Stamp
          letter={code.letter}
          label={code.label}
          is_usable={Stroke.code(code).works_at(round, cursor)}
          on.press={on.write(:code(code))}
        >
          {code_caption(code)}
        </Stamp>
      }
    </div>
    <div role="group" aria-label="Calls">
      for call in Call.all {
        <Stamp
          letter={call.letter}
          label={call.label}
          is_usable={true}
          on.press={on.write(:call(call))}
        >
          {call_caption(round.school, call)}
        </Stamp>
      }
    </div>
  </div>
}

// A button that's really disabled would lose the focus, and swallow the keys that came next.
view Stamp(letter: Str, label: Str, is_usable: Bool, children: view(), on.press) {
  <button
    class="plain"
    aria-label={label}
    aria-keyshortcuts={letter}
    aria-disabled={not is_usable}
    on.click={on.press()}
  >
    <b>{letter}</b>
    <span>{label}</span>
    <small>children()</small>
  </button>
}
