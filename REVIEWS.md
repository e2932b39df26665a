# Reviews

## 2027-01-08, at 8384531

Two small bugs, both where README.md promises more than the page does. I found no wrong marking, no panic, and no way to earn anything on another try while the browser can save.

### Bugs

**1. After another try, the missing child's twins can be left out though that rule is in doubt.**
- Input, at Larkfield: on a fresh course, practice "A missing child can't wait", write TTTTTT and No call for both twins, and hand in. That rule is now Suspected. On the next register, raise every alarm, and make two errors that fit other rules. I wrote UUUPPP and Call home for a line that was UULPPP, and No call for one that was PPPPUP and Call home. Hand in, press "Try it again", make the same two errors, and hand in.
- Right: the missing child's twins are next. README.md says that when another try raises a suspicion, "the missing child's come first if that rule is in doubt".
- Seen, in Chromium: only "A late slip beats the roll" and "Coming back doesn't cancel the call" are due. The missing child's rule stays Suspected and listed, so its twins are only put off.

**2. The button that moves on, in a stale tab, throws away a newer marked round without asking.**
- Input: hand in the first register with one wrong line, and leave that tab on the red pen. In a second tab, press "Next: twin cases" and hand in both twins wrong. The first tab misses those saves (`is_heard: false` in a test). Press its "Next: twin cases".
- Right: it shows the marked twins, or asks. README.md says that a stale tab doesn't touch a newer round without asking.
- Seen, in the simulated browser: it deals the following pair. The marked twins are gone, with their lesson and their "Try it again". The card keeps their result. I couldn't make a real Chromium tab go stale: it caught up after being frozen, and after Back.

### For the owner to decide

README.md names the first four under Limits.
- **With full storage, copying the corrections earns a star.** Fill in the missing child's twins with Call home for the missing one, fill the storage, and hand in. It fails, shows the corrections, and says that it couldn't save. Reload, and the same twins are open as a first try. Put the call right, free the storage and hand in: the rule is Learned, and the card says that 1 of 1 missing children was noticed.
- **A hinted pair can come back and earn the star.** Take a hint on the missing child's twins, and press Practice twice. In my run that dealt the hinted pair again, under other names, and it earned the star.
- **A rollback counts another try as a first.** I overlooked Idris, pressed "Try it again", opened that save in 8c53bc6 and raised the alarm. That gave the pass, and the card counted the register twice.
- **A course from an earlier page keeps its pass,** even one that had hints or that a failed register has followed. I only read this one and its test.
- **Saving the school's rules drops the twins that are due,** even if only the name changed. I overlooked Idris and renamed the school, and got a register in place of the missing child's twins. The rule stayed Suspected.
- **At 320 by 568 with ten periods,** the page scrolls 6 pixels sideways, and the stamps cover half of the line that another try opens on. It fits at 390 by 800.

### What else was tried

- 6,000 rounds by a clerk with random mistaken rules and slips, at 150 schools and every stage, of which 2,050 were other tries. None of those gained a star, cleared a confusion or changed the record or the papers, and every save could be read back.
- The second clerk, who reads only the screen, on 720 rounds with every rule open, at 24 schools with odd bells and settings. It agreed with the page on every line.
- Double clicks and double taps on Hand in, "Try it again" and the button that moves on, in six window sizes. The second press can fall on a stamp of the round that opens, but it's dropped and writes nothing.
- Another try by keyboard alone, random clicks and reloads during one, keys with Ctrl or Meta, odd numbers and markup in the rules form, and the card's print styles.

## 2027-01-08, second review, at 1884d65

Two small bugs, both in saving the school's rules. I found no wrong marking and no panic. I looked where the review above didn't, and didn't retry its bugs. No code has changed since.

### Bugs

**1. The page says "Saved" of rules that it couldn't save.**
- Input: open the desk in a browser that blocks site data, and type E. Dismiss "Your changes couldn't be saved on this device." In School rules, set the grace to 10, press "Save rules" and then "Clear it". Reload.
- Right: it says that the rules couldn't be saved, or at least doesn't say that they were. A clerk who has just entered their own bells will take its word.
- Seen, in Chromium: the only message is "Saved. Here's a fresh register under your rules." After the reload, the grace is 5 again. With full storage it's the same, and two periods that I'd added were lost too. If the earlier notice hasn't been dismissed, the page shows both messages at once.

**2. "Replace them" can clear a half-marked round without asking.**
- Input: open School rules in two tabs. In the second, rename the school and save. In the first, give it another name and save, which asks "Replace the newer rules?". Leave that open, and mark a line and a half on the second tab's desk. Go back, and press "Replace them".
- Right: it asks "Clear the round on your desk?", as it does if the marks are made before "Save rules" is pressed. README.md says that a stale tab doesn't touch a newer round without asking, and this question is only about the rules.
- Seen, in two Chromium tabs: the marks are gone, and a blank register is dealt.

### For the owner to decide

README.md names the first five.
- **At a morning school, "all afternoon" excuses the morning.** With six periods from 7:30 to 11:55 and lunch after the third, a note for "all afternoon" makes 9:45 to 11:55 E. That follows the handbook, but a clerk who marks those periods U is corrected.
- **At a school that calls about lateness, stage 1 teaches the wrong lesson for a missed call.** On the twins for "A late slip beats the roll", I wrote the right LPPPPP with No call. Three times running, that rule got "Not yet" and a lesson on reading the slip, which I had read correctly. The red pen's remarks never mention the call, though the box is corrected and the workings explain it.
- **The second pair of twins can repeat the register's answer.** In 22 of 1,000 stage 1 courses at Larkfield, its trap had just the papers of a line on the register that had been marked two rounds before. The spec asks for fresh cases.
- **A save that's set aside can't be had back from the page.** One that was cut short by 20 bytes stayed in storage, but the notice doesn't say so, and nothing offers it.
- **On a phone that's on its side,** at 844 by 390, the stamps and the note are never wholly on the screen together.
- **A five-minute morning registration can't be entered** as a period unless the grace is 0, since a period has to outlast the grace by five minutes.
- **In high contrast, unearned stars look earned.** With forced colors, the desk shows a row of bright stars above "0 of 17 rules learned".

### What else was tried

- 60,000 pairs of twins by clerks who hold two mistaken rules at once. Only two mixes misled the card, and each wrote just what its verdict implies. With the noon and the half-day mistakes, a clerk can earn "Lunch divides the day". With the noon and the appointment mistakes, they're Confused about "Half a day is only half".
- 3,400 stage 5 registers by clerks who hold one mistaken rule. The red pen named it on all 1,534 that had an error.
- 15,000 lines at 3,000 odd schools. The workings gave the right code for every period, no note came from the future, and no earlier day needed the alarm.
- In Chromium: storage that's blocked, cleared by another tab, or both full and unreadable, and two unreadable saves in a row. With 10,000 rounds on record, a key takes about 45 ms.
- Back with a question open or the form changed, typing in the time fields, spaces around the school's name, keys with the handbook open, Practice on a sorted card, and double presses on Start over.
- Stage 5, open and marked, with 6, 8 and 10 periods in nine window sizes, and dark mode. Nothing overflows but ten periods, by up to 6 pixels, at widths of 320 and 912.
