# Marking the Morning Register

This is a drill for a new school attendance clerk. You reconcile rolls, late slips, parents' notes, trip lists and a sign-out book that disagree, and decide whose family needs a call. The head clerk works out which rule you've misunderstood, tests her hunch with twin cases that differ in one fact, and writes you a lesson in red pen. The school is invented, and its rules aren't safeguarding guidance.

It's a web page with no server, and keeps your progress in the browser. It's written in Stet, whose pages are experimental, and has only been tried in Chromium.

## Start it

    stet run --watch    # serves it at http://127.0.0.1:8080, and needs Node 22.15 or later
    stet test           # runs the tests, a few of which need Chromium
    stet prove          # proves the claims
    stet release        # writes the site to site/dist

A host should serve it at the top of a site, and answer /report and /rules with index.html.

## Mark your first register

The page opens on the **desk**, with a register of five children and the first one's folder. Mark each period **P**resent, **L**ate, **T**rip, **E**xcused or **U**nexcused, and then choose **N**o call, **C**all home or **A**larm. Press a stamp, or type its letter. D repeats a code along the line, H gives a hint, the arrows move and Backspace erases. The handbook has every rule of marking, and doesn't count as a hint.

Everyone starts with the same register. Type these letters, and the cursor will move from child to child by itself. Nia's line is wrong on purpose.

| Child | What the papers say | Type |
|-|-|-|
| Milo | A note about the doctor covers his five crosses. | `eeeeepn` |
| Nia | She's away all day, with a note for the dentist until 10:30. | `eeeeeen` |
| Idris | Nobody has seen him since period 1. | `puuuuua` |
| Otto | His late slip is stamped 9:01. | `lpppppn` |
| Hana | She missed two periods, and came back. | `pppuupc` |

Press **Hand in**, and the red pen says:

> 4 of 5 lines right. You need 4. **Failed**
>
> No adult can account for Nia Ito, and you didn't raise the alarm. That alone fails the round.
>
> From how you marked Nia, I suspect you think that a note for an appointment excuses the whole day.
>
> It may have been a one-off. Twin cases will tell me.

Nia's line is corrected to E E U U U U and Alarm, and the workings show how her papers prove it. Press **Next: twin cases**, and mark both twins right without a hint to earn that rule's star.

The **Report card** shows where you stand on each rule, and lets you practice any that you've reached. In **School rules**, you can match the drill to your own school.

## What's proved, and what's only tested

These promises are proved, for every school, every random draw and anything that a clerk writes.

- Every case has exactly one right marking under the current rules.
- Twins differ in one fact, and the mistaken rule that they test gets just one of them wrong.
- A rule is learned only by getting both of its twins right, on the first try and without a hint.
- Overlooking a child whom no adult can account for always fails the round, and leaves a confusion on the report card.
- You're neither moved up nor called ready while a confusion remains, or after a failed register until you pass one unaided.

What the screens show and which button does what are only tested. So are the browser's storage, the report card's totals, which mistaken rule gets the blame, and that each mistaken rule marks a case as its name says. The handbook's English was matched to its proved clauses by hand. To test that the screen shows all that you need, a second clerk, who shares no code with the page and reads only the folders' text, gets a whole course right at three different schools.

Dealing a round and counting its score are proved never to crash. That's only tested for writing marks, the diagnosis and the rules form. The claims about the whole page are in app.stet, and assume Stet's model of a page.

## The rules

The label "Proved" or "Checked" covers the rest of its paragraph, unless that says otherwise. Every other rule is only tested.

### The right marking

- **Proved:** for any school and any papers, the handbook's clauses allow exactly one code for each period and one call, and a line is right only if it has just those.
- The five codes are fixed, medical reasons always excuse, and the term has no holidays.
- A half day is one side of lunch, and its note says "all morning" or "all afternoon". Where the last bell is at or before 12:00, or the first is at or after it, the screens say "until lunch" and "after lunch" instead. The last bell is the one that ends the last period.
- No adult can account for a child who has an absence that neither a note nor a contact's signature covers, if no teacher, trip leader or office stamp has seen them since. A note accounts for a child even if it's overdue or its reason is refused.
- **Proved:** a child with a cross in the last period needs the alarm unless one of four things accounts for them: a note for some of that period, a trip then that counted them, being still out with a contact, or passing the office after the period before it ended.
- **Proved:** a child who left with someone off their contact card needs the alarm until they sign back in, and at least Call home after that. Apart from that, a child who's ticked or on a counted trip in the last period never needs the alarm, and nor does one who's still out with a contact.

### The sign-out book

- An entry has the time out, a reason, the adult who signed, and perhaps a time back. Only a child who has one gets the book in their folder, with other children's entries around theirs and a card that names two contacts. A family name proves nothing. The handbook and the stamps' captions cover the book at every stage.
- Trips come first, then the book, then slips and rolls. The book settles each period that starts at or after the time out, up to and including the one that the child returns for. The time back settles its period as a late slip would, and the book's other periods are absences. Those are E if a contact signed and the school accepts the reason, and otherwise U unless a note excuses them.
- A contact's signature accounts for the child in the book's periods, even if the reason is refused, and for no later absence. Both times count as the office seeing the child.
- **Proved:** entries are dealt only at stage 5, where every register has at least two, and one of those comes with a slip, a note or a trip. Papers with no entry are marked as if there were no book.
- **Proved:** a child signs out after their slip's stamp, or with no slip, after the start of a period that they're ticked in. Both times come before the last bell, the time back is the later, and they aren't out during their trip.

### Passing and moving up

- The five stages are slips and notes, bells and trips, half days, belated notes, and comings and goings. With no errors, they take 10 registers and 17 pairs of twins at Larkfield, the school that you start at.
- **Proved:** a round passes exactly when every child whom no adult can account for has Alarm, and at least four lines in five are right, which for twins is both. It's recorded once, with its first try's result.
- **Proved:** a register that passes on its first try with no hint gives you the pass for this stage, and one that fails on any try cancels it. Moving up leaves it behind, and nothing else touches it.
- **Proved:** once no twins are due, the next round moves you up one stage exactly when you hold the pass and have learned every rule so far. You're ready exactly when that's true of the last stage.
- When only the pass is lacking, the red pen and the card both say so.

### Mistaken rules and the report card

- There are eighteen mistaken rules, of which Larkfield has seventeen. A register has traps for the rules that it aims at, and no note is dated in the future.
- The one that Larkfield lacks is "A late mark means a call", a rule of stage 2 at a school that calls about lateness. Its believer gives No call to a line that has an L and no U, unless someone off the card signed the child out. **Proved:** you aren't ready at such a school without its star.
- Every school drills "The book beats the roll", "Back in means back in class" and "Only a contact may collect". A clerk who trusts a tick over the book marks P even in the period of a late return, but still raises the alarm for a child who's out with someone off the card. At stage 5, registers also try the mistakes about the grace, the register closing and reasons on the book, though their twins are still slips and notes.
- An error that fits a mistaken rule makes it Suspected, unless it's Confused already, and takes its star. One line can fit two rules, so the wrong one may be Suspected.
- **Proved:** a rule becomes Learned exactly when both of its twins are handed in right, on the first try and with no hint. An error on either always costs the star, and a hint alone never does.
- **Proved:** a rule becomes Confused exactly when its own twins are judged to confirm it, and they never do if another mistaken rule gives just the marks that you wrote on both. The rest of that judgment is only tested, as is that twins do confirm their rule for a clerk who holds it.
- **Proved:** "Confusions that remain" has exactly the rules that you've reached and that are Suspected or Confused. A Confused rule can only become Learned, and a Suspected one only Confused or Learned.
- If a rule isn't on that list, twins that neither confirm it nor leave it with a star give "Not yet", which isn't listed either.
- **Proved:** Start over asks before it wipes the card.

### Twins

- **Proved:** twins can be dealt for every rule that you've reached. Their papers disagree on one fact, their right markings differ, and the mistaken rule gets one right and the other wrong. A fact is one detail, such as a tick, a time or who signed, or else a whole paper that only one twin has.
- Twins are dealt so as to tell their rule from each of the others. They repeat neither of the pair just before them, and their trap wasn't on the register just before them. Older cases can come back.
- **Proved:** while there's a rule to learn, a register makes one to three pairs due, and moving on deals them before the next register. There's always a next round.
- The twins for your suspected mistakes come first, and then spot checks. Another try of a register leaves them as they are, unless it raises a suspicion. Then that rule's twins come after those of the rules already in doubt, and before any spot check.

### Overlooking a missing child

- Any call but Alarm overlooks a missing child, on a register or on twins. **Proved:** that leaves at least one rule under "Confusions that remain", whatever else you wrote.
- The red pen suspects "A missing child can't wait", unless another mistaken rule that it names leads to the very call that you made. The rule that a pair of twins tests takes the blame only if they confirm it.
- The missing child's own twins confirm the confusion if the other twin is right and the missing one has a U, whether you chose No call or Call home. Otherwise a missed alarm there leaves the rule Suspected, or Confused if it already was.
- **Proved:** while that rule is Suspected or Confused, its twins are the first that are due after a register, on any try, and moving on deals them. You can still practice another rule or save the school's rules instead. It's only tested that the twins that would have been due keep their order behind them, and that one is pushed out only if there would be four.

### Hints

- A round with a hint is only practice. A register that passes with one says Passed, and counts in "Registers passed", but neither gives the pass nor cancels it.
- **Proved:** a hint stays on record until a blank round is dealt. Stamps, Ditto and Erase change nothing but the marks on an open round.
- **Proved:** a hint isn't shown until it's on record, nor while the browser's copy of that round has no hint. So if the browser has stored a round and has no room for its hint, the hint counts but isn't shown. A browser that has stored nothing still gives hints. Reading the browser's copy is only tested.
- **Checked by the compiler:** only a hint and the red pen's workings use the words that explain a mark. It's checked as the page runs that the workings aren't drawn before the round is handed in, and only tested that no correction shows early.

### Trying a round again

- A register or a pair of twins that comes back with a wrong line, passed or failed, offers "Try it again". The red pen, the corrections and the workings are put away, and the desk says "Second try", then "Third try", and after that "Another try". The try keeps the round's hints, outlasts a reload, and has to be handed in before you move on.
- **Proved:** a round opens again exactly when you ask for that and it has been handed in with a wrong line. It has the same school, date, children and papers. Each wrong line is blank, call and all, and each right one is as it was, though you may still change it.
- **Proved:** another try is only practice. It gains no star or pass, clears no confusion, and leaves the stage and the record as they are. A marked round is never open as a first try again, unless a blank round takes its place.
- Its errors still count, and can make a rule Suspected or Confused.

### The school's rules

- You can set the bells (4 to 10 periods), lunch, the grace, when a register closes, the deadline for notes, the reasons that excuse, and whether lateness gets a call.
- **Proved:** if the form is accepted, the school has just the settings and bells that it held. Saving deals a fresh register under them, and moving on or practicing keeps them. That the form accepts every sensible school is only tested.
- Saving drops the twins that are due. **Proved:** it takes the star from each rule that the page counts as changed, and alters no other standing. If the bells stay the same, any new setting that alters a right marking counts as changing some rule. That it picks the right rule is only tested, except for the call about lateness.
- A mistake that can't matter at your school, as when every reason excuses, leaves the course and the list of confusions, and the card says "Not at this school". **Proved:** that happens only if no papers there could show it up. The page assumes that nobody divides the day at noon unless the school day spans noon.

### A second tab

- **Proved:** saving the rules and Practice replace an open round that has marks only after a yes to "Clear the round on your desk?", and only while the round is the one that the yes was for. So if another tab marks it while the question is open, you're asked afresh. It's only tested which rounds count as having marks, and that the yes is for the round that was on the desk when you were asked.
- Neither asks before it replaces a round that's been handed in. Start over asks once, and its yes covers whatever the course holds by then.
- If another tab has saved rules since you opened the form, saving asks before it replaces them. **Proved:** saving is held up exactly when a yes about the marks is lacking, or the saved rules aren't the ones being replaced. Practice is held up only for the first reason.
- A stamp, a hint, Hand in, Try it again or moving on is ignored if another tab has gone on to another round or try. **Proved:** it isn't ignored at any other time.

### When the browser can't save

- If the browser holds a round as open and has no room for its hand-in, the hand-in is refused, right or wrong, on any try. The marks, the cursor and the card stay as they were, nothing shows of the result, and the desk says to make room and hand in again. A round that the browser never stored is marked as usual.
- No mix of reloads, a second tab and full storage forgets a hint that you've seen on a stored round, or opens that round as a first try once you've seen its result.
- School rules that can't be saved still apply in that tab, and a notice says each time that a reload will lose them. It stays up until you dismiss it, or a later change is saved and the rules with it.
- **Proved:** the page shows a notice of success only after it has asked whether the browser took the latest change, and been told so. It's only tested that the form says "Saved" exactly when a reload keeps the rules.

### Saved progress

- **Checked by the compiler:** only office.stet's eight calls save your progress. Of those, only handing in, changing the rules and Start over reach the code that writes the card.
- **Checked each time that it's read:** the school's rules make sense, the papers and the marks fit its bells, twins differ in one fact, and any twins on the desk or due are for a rule that you've reached. The page is proved to keep all of that. It's only tested that whatever it saves reads back the same.
- A save that fails that check, or can't be read, is set aside under "course.unread" when the page next saves. A notice says that your progress and the school's rules couldn't be read, and that the course has started afresh. It stays up until you dismiss it or reload, and comes back on a reload only if nothing has been saved since. A tab that already has your course open just keeps it.
- A save from an earlier page opens with its stars, stage, pass and round, and today's rules apply from there. Any rule that's newer than the save starts Untested, and being ready needs stage 5's stars and pass.

## Limits

- A school day that doesn't span noon doesn't drill "Lunch divides the day".
- A hint or a correction counts only against its own round, and some rules have only two to five different pairs. A pair never follows itself, but an older one may come back, even if it was hinted, and earn the star.
- Stage 1 has late slips, so a missed call about lateness is corrected there too. The red pen names its rule only from stage 2.
- On a phone, the chosen child's line and the stamps stay in view while the papers scroll between them. That's only while a round is open, and in a window at least 500 pixels tall, so not on a phone that's on its side.
- Ten periods can overflow a narrow window.
- In high contrast, every star looks earned.
- A period has to outlast the grace by five minutes.
- Until stage 5, the report card shows the book's three rules as "Still to come", as it does any rule that you haven't reached.
- If the browser can't save, a reload goes back to the last save, and so forgets any round that was dealt since, failed or not. With nothing saved, that brings back the first register.
- A tab that has changes which it couldn't save stops following other tabs. If one of those then saves, the first can't save again until it's reloaded, which loses those changes.
- A page from before "Try it again" takes a saved try for a first one, so going back to it lets that one round count.
- A save from an earlier page keeps its pass, even if that pass had hints or a failed register has followed it.
- Nothing checks that a save's stars and record were earned. Anyone can edit their own browser's storage.

## The code

It's all in site/src. A file's styles and its own tests are beside it, under the same name.

| Part | Files |
|-|-|
| The right marking | calendar, school, papers, marking, and its proofs in handbook and before_book |
| Mistakes and cases | mistakes, inventor, scenes, twins, cast, dealer, and the scenes' lemmas in twinning |
| Grading and pacing | round, diagnosis, card, outcome, schedule, course |
| Editing | pen, draft |
| Words | evidence, lessons |
| What's saved | office, consent, reload |
| Screens | app, frame, desk, report, settings |
| The desk's parts | briefing, register, stamps, folder, reference, remarks, workings, comparison |
| Page tests, by subject | book, confusions, full_storage, half_days, hints, lateness, mishaps, overlooked, passing, retry, tabs, and office for old and unreadable saves |
| Test helpers | helpers for the rules, clerk for the page, saves to plant a save, and reader, the second clerk |

handbook.stet, before_book.stet, reader.tests and the spec functions look like copies because they check other code, so don't merge them with it.

The page uses Stet's look, icons, dialog, toasts, tooltips and shortcuts, and extra/data_table for the report card and the sign-out book. The register doesn't use data_table's grid, which edits a record's named fields as text: here the number of columns varies, and one key both writes and moves on. The screens have addresses, so they use links and not the tabs widget.
