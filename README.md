# Marking the Morning Register

A drill for a new school attendance clerk. You reconcile rolls, late slips, parents' notes, trip lists and a sign-out book that disagree. The head clerk works out which rule you've misunderstood, tests her hunch with twin cases, and writes you a lesson in red pen.

It's a web page with no server, and keeps your progress in the browser. It's written in Stet, whose pages are experimental, and has only been tried in Chromium.

    stet run --watch    # serves it on port 8080, and needs Node 22.15 or later
    stet test           # runs the tests, a few of which need Chromium
    stet prove          # proves the claims
    stet release        # writes the site to site/dist

A host should serve it at the top of a site, and answer /report and /rules with index.html.

## Using it

- **Desk.** Read a child's folder, and mark each period **P**resent, **L**ate, **T**rip, **E**xcused or **U**nexcused. Then choose **N**o call, **C**all home or **A**larm. Press a stamp or type its letter. D repeats a code along the line, H gives a hint, the arrows move and Backspace erases. The handbook has every rule, and doesn't count as a hint. On a phone, the chosen child's line stays at the top of the screen and the stamps at the bottom, while the papers scroll between them.
- **Report card.** It shows where you stand on eighteen mistaken rules, of which Larkfield has seventeen, and lets you practice any that you've reached.
- **School rules.** Set the bells (4 to 10 periods), lunch, the grace, when a register closes, the deadline for notes, the reasons that excuse, and whether lateness gets a call. If another tab has saved rules since you opened the form, saving asks before it replaces them. If the browser can't save the rules, they still apply in that tab, and a notice says each time that a reload will lose them. It stays up until you dismiss it, or a later change is saved and the rules with it.

If the browser holds a round as open and has no room for its hand-in, the hand-in is refused, right or wrong, on any try. The round stays open with its marks, nothing shows of the result, and the desk says to make room and hand in again. A round that the browser never stored is marked as usual.

If your save can't be read, a notice says that your progress and the school's rules couldn't be read, and that the course has started afresh. It stays up until you dismiss it or reload, and comes back on a reload only if nothing has been saved since. A tab that already has your course open just keeps it.

A register passes with four of its five lines wholly right. Up to three pairs of twins follow it, for your suspected mistakes first and then as spot checks. With every star so far and a standing pass, you move up a stage: slips and notes, bells and trips, half days, belated notes, and comings and goings. With both at the last stage, you're ready. With no errors, that takes 10 registers and 17 pairs of twins at Larkfield.

A register that passes on its first try with no hint gives you the pass for this stage, and any failed register cancels it. Twins and changes to the school's rules do neither. A register that passes with a hint says Passed, and counts in "Registers passed", but it's only practice: it neither gives the pass nor cancels it. When only the pass is lacking, the red pen and the card both say so.

"A late mark means a call" is a rule of stage 2 at a school that calls about lateness, and is "Not at this school" elsewhere. Its believer gives No call to a line that has an L and no U, unless someone off the card signed the child out. Changing that setting reopens its star.

A half day is one side of lunch, and its note says "all morning" or "all afternoon". Where the last bell is at or before 12:00, or the first is at or after it, the notes, the handbook and stage 3's introduction say "until lunch" and "after lunch" instead.

Overlook a missing child, on a register or on twins, and the red pen suspects "A missing child can't wait", whatever else you wrote on that line. The one exception is when another mistaken rule that it names explains the missed alarm, and so takes the blame. A suspected rule loses its star, and is listed under "Confusions that remain". While this one is Suspected or Confused, its twins come first after every register, on any try. The others keep their order, with three pairs at most. On those twins, No call for the missing child confirms the confusion just as Call home does. You earn the star back in the usual way.

A Confused rule stays Confused, and listed, until both of its twins are right on a first try with no hint. A Suspected rule stays Suspected, and listed, until its twins confirm the confusion or earn the star. For any other rule, twins that do neither give "Not yet", which isn't listed. There are two exceptions: a learned rule keeps its star if both twins are right with a hint, and overlooking a child on the missing child's own twins makes that rule Suspected.

### Trying a round again

A register or a pair of twins that comes back with a wrong line, passed or failed, has "Try it again" beside the button that moves on. It opens the same round, with the same children, papers and date. The lines that were right keep their marks, which you may still change, and the wrong ones are blank, call and all. The red pen, the corrections and the workings are put away, and above the register it says "Second try", then "Third try", and after that "Another try". You mark it and hand it in as usual, and can try again for as long as a line is wrong. A reload keeps the try.

You've seen the answers by then, so another try is only practice, like a round with a hint.
- **It earns nothing.** It gives no star and no pass, and takes no confusion off the card. The card's totals count each round once, by its first try.
- **Its errors still count.** They can make a rule Suspected or Confused, and a register that fails on another try cancels the pass.

A course that was saved before this opens as it did, and offers the button if it was left on a marked round with a wrong line.

### The sign-out book

The book appears only at stage 5, where every register has at least two children with an entry, and one of those also has a slip, a note or a trip. An entry has the time out, a reason, the adult who signed, and perhaps a time back. The folder shows it among other children's, with a card that names two contacts. A family name proves nothing. A child signs out after arriving and before the last bell, and is never out during their trip.

- **The marks.** Trips come first, then the book, then slips and rolls. The book settles each period that starts at or after the time out, up to and including the one that the child returns for. The time back settles its period as a late slip would, and the book's other periods are absences. Those are E if a contact signed and the school accepts the reason, and otherwise U unless a note excuses them.
- **The call.** A contact's signature accounts for the child in the book's periods, even if the reason is refused, and for no later absence. Both times count as the office seeing the child. If someone off the card signed, it's Alarm while the child isn't back, and at least Call home once they are.
- **The mistakes.** Every school drills "The book beats the roll", "Back in means back in class" and "Only a contact may collect". The mistakes about the grace, the register closing and reasons apply to the book too.

A course that was saved before there was a book keeps its stars, stage, pass and open round. The three new rules start Untested, and being ready needs stage 5's stars and pass.

## The rules that it keeps

These gaps apply to every rule below.
- No proof covers what's drawn, or which button does what. The claims about the whole page are in app.stet, and assume Stet's model of a page.
- The proofs don't cover the browser's storage.
- A hint or a correction counts only against its own round. If the same papers are dealt again later, they count as new.
- Dealing a round and counting its score are proved never to crash. That's only tested for writing marks, the diagnosis on handing in, and the rules form.

**Every case has exactly one right marking under the current rules, provable from the papers shown.**
- Proved: for any school's rules and any papers, the handbook's clauses allow exactly one code for each period and one call, and a line is right only if it has just those.
- Proved: papers with no entry in the book are marked just as they were before there was one.
- Proved: if the rules form is accepted, the school has just the settings and bells that it held. Changing the rules deals a fresh register under them, and moving on or practicing keeps them.
- Only tested: that the form accepts every sensible school, and that the screen shows all that you need. A second clerk, who shares no code with the page and reads only the folders' text, gets a whole course right at three different schools. It tells a contact by the names in the book and on the card. The handbook's English was matched to its clauses by hand.
- Only tested: that a half day is called "morning" or "afternoon" only where the school day spans noon.

**Twins differ in one fact, and test their rule.**
- Proved: twins can be dealt at any school, on any random draw, for every rule that you've reached. Their papers disagree on one fact and agree on all the rest, their right markings differ, and the mistaken rule gets one right and the other wrong. A fact is one detail, such as a tick, a time or who signed, or else a whole paper that only one twin has.
- Only tested: that each mistaken rule marks a case as its name says, that a register has traps for the rules that it aims at, and that no note is dated in the future.
- Only tested: that twins repeat neither of the pair just before them, and that their trap wasn't on the register just before them. Older cases can come back.

**The book appears only at stage 5, and only for days that are possible.**
- Proved, of every round that's dealt: a child has an entry only at stage 5. They sign out after their slip's stamp, or with no slip, after the start of a period that they're ticked in. Both times come before the last bell, the time back is the later, and they aren't out during their trip.
- Proved: a register that's dealt for stage 5 has at least two entries, and one comes with a slip, a note or a trip.
- Only tested: the other children's entries, and that on a phone each paper can be read with the line and the stamps in view.

**A rule counts as learned only after both twins are answered without hints.**
- Proved, of every change to a course: a rule becomes learned only by handing in its own twins, with both lines right on the first try and no hint on the round. A hint stays on record until a blank round is dealt.
- Proved: such twins always earn the star, and an error on either always costs it. Stamps, Ditto and Erase change nothing but the marks on an open round. A hint isn't shown until it's on record, nor while the browser's saved copy of that round has no hint.
- Checked by the compiler, for every screen: only office.stet's eight calls save your progress. Of those, only handing in, changing the rules and Start over reach the code that writes the card. Only a hint and the red pen's workings use the words that explain a mark.
- Checked as it runs: the workings aren't drawn before the round is handed in.
- Only tested: reading the stored round, that a hint you've seen on a stored round survives any mix of reloads, a second tab and full storage, and that no correction shows early.

**Overlooking a child whom no adult can account for always fails the round.**
- Proved: a round passes exactly when every such child has Alarm, and at least four lines in five are right, which for twins is both. It's recorded once, with its first try's result.
- Proved: whatever the settings and the other papers, a child who left with someone off their contact card, and hasn't signed back in, needs the alarm, and the round fails without it. If they're back, they never get No call.
- Proved: whatever the settings, a child with a cross in the last period needs the alarm if nothing accounts for them. Only four things can: a note for some of that period, a trip then that counted them, being still out with a contact, or passing the office after the period before it ended. Papers for earlier in the day, such as a dentist's note, make no difference.
- Proved: a child who's still out with a contact never needs it. Nor does one who's ticked or on a counted trip in the last period, unless they're still out with someone off the card.

**Straight after a round that overlooks a missing child, the report card names a confusion that remains.**
- Proved: whatever else was written, handing in such a round leaves at least one rule on the list of confusions. That list has exactly the rules that you've reached and that are Suspected or Confused.
- Only tested: which rule gets the blame, and that the card shows the list.

**While the missing child's rule is in doubt, its twins follow every register first.**
- Proved: if that rule is Suspected or Confused once a register is handed in, on any try, its twins are the first that are due. Moving on from a marked register deals them, even if an earlier page marked it. You can still practice another rule or save the school's rules instead.
- Only tested: the order of the other twins.

**A confusion stays on the report card until its rule is learned.**
- Proved: handing in a round takes a rule off "Confusions that remain" only by earning its star.
- Proved, of every change to a course: a Confused rule can only become Learned, and a Suspected one only Confused or Learned. Start over begins a new course, and a rule that can't matter at your school leaves the list.
- Proved: on handing in, a rule that wasn't Confused becomes so exactly when its own twins are judged to confirm it.
- Proved: twins never confirm their rule if another mistaken rule gives just the marks that you wrote on both.
- Only tested: that they do confirm it for a clerk who holds it, at any school, the rest of that judgment, which twins give "Not yet", and the card's words.

**After you fail a register, you're neither moved up nor called ready until you pass one without a hint.**
- Proved, of every change to a course: handing in a register that fails on any try cancels the pass, and handing in one that passes on its first try with no hint gives it. Moving up leaves it behind, and nothing else touches it.
- Proved: moving up and completing the course both need the pass.
- Only tested: what the desk and the card say about it.

**While a confusion remains, you're neither moved up a stage nor called ready.**
- Proved: once no twins are due, the next round moves you up one stage exactly when you hold the pass at this one and have learned every rule so far. The course is complete exactly when that's true of the last stage.
- Proved: while there's a rule to learn, handing in a register makes one to three pairs of twins due, and moving on deals them before the next register. There's always a next round. Saving the school's rules drops the twins that are due, but keeps their confusions.
- Proved: a rule leaves your course only if no papers at your school could show up its mistake. The page assumes that nobody divides the day at noon unless the school day spans noon.
- Proved: saving the school's rules takes the star from each rule that the page counts as changed, and alters no other standing. If the bells stay the same, any new setting that alters a right marking counts as changing some rule.
- Only tested: that it picks the right rule, and that "The register is yours" and "Ready for the real register" show only when the course is complete.

**At a school that calls about lateness, you're never called ready until you've learned that rule from its twins.**
- Proved: the course isn't complete there without its star, which comes only from its twins, as every star does. Switching the setting on or off takes the star away.
- Only tested: that a clerk who skips just those calls is suspected of this rule and no other.

**Another try has exactly the children and papers of the first. Starting one blanks the wrong lines, and no others.**
- Proved: a round opens again exactly when you ask for that and it has been handed in with a wrong line. Each wrong line is then blank, call and all, and each right one is as it was. Nothing else in the course changes but the count of tries.
- Proved, of every change to a course: a later try has the first's school, date, children and papers, in the same order.
- Proved, of every change to a course: on a later try, no star or pass is gained, no confusion is cleared, and the stage and the record stay as they are. A marked round is never open as a first try again, unless a blank round takes its place.
- Only tested: when the button shows, the labels, the cursor, the phone's layout, that a reload keeps the try, and which other twins are due after it.

**Once you've seen the result of a round that the browser has stored, no reload opens it as a first try.**
- Only tested, on mixes of reloads, a second tab and full storage. It's also only tested that a refused hand-in leaves the marks, the cursor and the card as they were: the page hands the round in, and undoes that before anything is drawn.

**No tab throws away newer work without asking.**
- Proved: saving the rules and Practice replace an open round that has marks only with your consent to that round as it stands, and consent comes only from a yes to "Clear the round on your desk?". So if another tab marks it while a question is open, you're asked afresh.
- Proved: saving rules is refused exactly when that consent is lacking, or the saved rules aren't the ones being replaced. Practice is refused only for lack of that consent.
- Proved: a stamp, a hint, Hand in, Try it again or moving on is ignored only if the save turns out to be on another round or try, as when a second tab has moved on.
- Only tested: that they are ignored then, which rounds count as having marks, that the round you consent to is the one on the desk when you were asked, and that the rules being replaced are those that the form opened with.

**Saved progress keeps these rules too.**
- Checked each time that it's read: the school's rules make sense, the papers and the marks fit its bells, twins differ in one fact, and any twins on the desk or due are for a rule that you've reached. The page is proved to keep all of that. A save that breaks it, or can't be read, is set aside under "course.unread" when the page next saves, and the course starts afresh.
- Only tested: that the page then says so, that whatever the page saves reads back the same, and that an earlier page's save still opens.
- Proved: the page shows a notice of success only after it has asked whether the browser took the latest change, and been told so. It's only tested that the rules form says "Saved" exactly when a reload keeps the rules, and warns you otherwise.
- Not checked: that a save's stars and record were earned. Anyone can edit their own browser's storage.

It's also proved that Start over asks before it wipes the card. The rest of the diagnosis and the pacing, the wording and the report card's totals are only tested.

## What was decided where the brief is silent

- No adult can account for a child if they have an absence that neither a note nor a contact's signature covers, and no teacher, trip leader or office stamp has seen them since. The same goes for a child who's still out with someone off the card. An ordinary call home counts as overlooking them. A note that's overdue, or whose reason is refused, still accounts for a child.
- A learned rule is reopened if its error comes back, if you get its twins wrong, or if you change the setting behind it.
- Another rule explains a missed alarm only if it leads to the very call that you made. The rule that a pair of twins tests takes the blame only if they confirm it.
- The missing child's own twins confirm the confusion if the other twin is right, and the missing one has a U. Otherwise a missed alarm there leaves the rule Suspected, or Confused if it already was.
- One line of a register can fit two mistaken rules, so the wrong one may be Suspected. Twins are dealt so as to tell their rule from each of the others.
- If the browser has stored a round and has no room for its hint, the hint counts but isn't shown. That goes for a register as for twins. A browser that has stored nothing still gives hints.
- A mistake that can't matter at your school leaves the course, as when every reason excuses.
- The last bell is the one that ends the last period. Only a child who has an entry gets the book and a contact card in their folder. The handbook and the stamps' captions cover the book at every stage.
- A clerk who trusts a tick over the book marks P even in the period of a late return, but still raises the alarm for a child who's out with someone off the card.
- The twins for the grace, the register closing and reasons are still slips and notes at stage 5. It's the registers that try those mistakes on the book.
- The request for "Try it again" doesn't say what another try counts for. The rules above decide it: corrections give away more than any hint, so it can't earn a star or a pass, and an overlooked child or a failed register counts on any try.
- Another try keeps the round's hints. It has to be handed in before you move on, as any open round does.
- The twins that are due after a register stay as they are, unless another try of it raises a suspicion. Then that rule's twins come after those of the rules already in doubt, and before any spot check. There are still at most three pairs.
- The missing child's twins go in front of those that would have been due anyway, and push one out only if that would make four.
- Saving the rules and Practice don't ask before they replace a round that's been handed in, whichever tab did that, since its result is on the card. Start over asks once, and its yes covers whatever the course holds by then.
- The five codes are fixed, medical reasons always excuse, and the term has no holidays. The rules are an invented school's, and aren't safeguarding guidance.

## Limits

- A school day that doesn't span noon doesn't drill "Lunch divides the day".
- Some rules have only two to five different pairs. A pair never follows itself, but an older one may come back, even if it was hinted, and earn the star.
- Stage 1 has late slips, so a missed call about lateness is corrected there too. The red pen names its rule only from stage 2.
- The line and the stamps stay in view only while a round is open, and in a window at least 500 pixels tall, so not on a phone that's on its side.
- Ten periods can overflow a narrow window.
- In high contrast, every star looks earned.
- A period has to outlast the grace by five minutes.
- Until stage 5, the report card shows the book's three rules as "Still to come", as it does any rule that you haven't reached.
- If the browser can't save, a reload goes back to the last save, and so forgets any round that was dealt since, failed or not. With nothing saved, that brings back the first register.
- A tab that has changes which it couldn't save stops following other tabs. If one of those then saves, the first can't save again until it's reloaded, which loses those changes.
- A page from before "Try it again" takes a saved try for a first one, so going back to it lets that one round count.
- A course that an earlier page saved keeps its stars, its stage and its pass, even if that pass had hints or a failed register has followed it.

## The code

It's all in site/src, with tests and styles beside the files that they're for.

| Part | Files |
|-|-|
| The right marking | calendar, school, papers, marking, and its proofs in handbook and before_book |
| Mistakes and cases | mistakes, inventor, scenes, twins, cast, dealer, and the scenes' lemmas in twinning |
| Grading and pacing | round, diagnosis, card, course |
| Editing | pen, draft |
| Words | evidence, lessons |
| What's saved | office, consent |
| Screens | app, frame, desk, report, settings |
| The desk's parts | briefing, register, stamps, folder, reference, remarks, workings, comparison |
| Test helpers | helpers, clerk, reader |

It uses Stet's look, icons, dialog, toasts, tooltips and shortcuts, and extra/data_table for the report card and the sign-out book. The register doesn't use data_table's grid, which edits a record's named fields as text: here the number of columns varies, and one key both writes and moves on. The screens have addresses, so they use links and not the tabs widget.
