// No mix of reloads, a second tab and full storage makes the page forget what a clerk has seen.
import test_tabs { BrowserTab, css, open_tab }
import ./clerk { hand_in, score, twins_in_two_tabs, work_round }

with test_tabs

type Mishap = fill_storage | free_storage | reload | change_tabs | scribble
type Mishaps = List<Mishap> where it.size <= 5

// The clerk is working in the first of the tabs.
fn suffer(edit tabs: (BrowserTab, BrowserTab), mishaps: Mishaps) {
  for mishap in mishaps {
    match mishap {
      :fill_storage => tabs.0.set_storage_full(true)
      :free_storage => tabs.0.set_storage_full(false)
      :reload => tabs.0.reload()
      :change_tabs => tabs = (tabs.1, tabs.0)
      :scribble => for key in ["p", "backspace"] { tabs.0.press(key) }
    }
  }
}

// Asks for a hint, and returns whether it was shown. Only full storage may hold it back.
fn sees_hint_after(edit tabs: (BrowserTab, BrowserTab), mishaps: Mishaps) -> Bool {
  suffer(edit tabs, mishaps)
  tabs.0.press("h")
  if tabs.0.count(css(".hint")) > 0 { return true }
  expect mishaps.last_where(it => it is :fill_storage | :free_storage) == Mishap.fill_storage
  false
}

test "whatever befalls the browser, twins whose hint was seen earn no star" (
  earlier: Mishaps,
  later: Mishaps,
) {
  set_time_limit(5m)
  var tabs = twins_in_two_tabs()
  if not sees_hint_after(edit tabs, earlier) { return }
  suffer(edit tabs, later)
  work_round(tabs.0)
  if tabs.0.count(css(".refused")) > 0 {
    // This does as the refusal says. A reload may lose the marks, but mustn't lose the hint.
    expect (earlier + later).has(:fill_storage)
    tabs.0.set_storage_full(false)
    tabs.0.click("Hand in")
  }

  if tabs.0.count(css(".refused")) > 0 {
    tabs.0.reload()
    work_round(tabs.0)
  }

  expect tabs.0.has_text(css(".finding"), "Both right, but with a hint")
  expect tabs.0.texts(css(".stars small")) == ["0 of 17 rules learned"]
}

test "whatever befalls the browser, a saved register whose hint was seen is only practice" (
  earlier: Mishaps,
  later: Mishaps,
) {
  set_time_limit(5m)
  var tabs = (open_tab("/"), open_tab("/"))
  suffer(edit tabs, [:scribble])
  if not sees_hint_after(edit tabs, earlier) { return }
  suffer(edit tabs, later)
  expect tabs.0.has_text(css(".instruction"), "this register is only practice")
}

test "whatever befalls the browser, stored twins whose result was seen never reopen as a first try" (
  earlier: Mishaps,
  later: Mishaps,
) {
  set_time_limit(5m)
  var tabs = twins_in_two_tabs()
  suffer(edit tabs, earlier)
  hand_in(tabs.0, ["TDA", "TDA"])
  if tabs.0.count(css(".remarks")) == 0 {
    // Only a save that has failed may hold the result back.
    expect earlier.has(:fill_storage) and tabs.0.is_visible("0 boxes to go")
    return
  }

  suffer(edit tabs, later)
  tabs.0.reload()
  expect score(tabs.0) == "0 of 2 lines right. You need 2. Failed"
}
