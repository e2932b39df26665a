# Reviews

## 2027-01-08, at 8384531

Two small bugs, both where README.md promises more than the page does. I found no wrong marking, no panic, and no way to earn anything on another try while the browser can save.

### Bugs

**1. After another try, the missing child's twins can be left out though that rule is in doubt.**
- Input, at Larkfield: on a fresh course, practice "A missing child can't wait", write TTTTTT and No call for both twins, and hand in. That rule is now Suspected. On the next register, raise every alarm, and make two errors that fit other rules. I wrote UUUPPP and Call home for a line that was UULPPP, and No call for one that was PPPPUP and Call home. Hand in, press "Try it again", make the same two errors, and hand in.
- Right: the missing child's twins are next. README.md says that when another try raises a suspicion, "the missing child's come first if that rule is in doubt".
- Seen, in Chromium: only "A late slip beats the roll" and "Coming back doesn't cancel the call" are due. The missing child's rule stays Suspected and listed, so its twins are only put off.

**2. The button that moves on, in a stale tab, throws away a newer marked round without asking.**
- Input: hand in the first register with one wrong line, and leave that tab on the red pen. In a second tab, press "Next: twin cases" and hand in both twins wrong. The first tab misses those saves (`is_heard: false` in a test). Press its "Next: twin cases".
- Right: it shows the marked twins, or asks. README.md says that a stale tab doesn't touch a newer round without asking.
- Seen, in the simulated browser: it deals the following pair. The marked twins are gone, with their lesson and their "Try it again". The card keeps their result. I couldn't make a real Chromium tab go stale: it caught up after being frozen, and after Back.

### For the owner to decide

README.md names the first four under Limits.
- **With full storage, copying the corrections earns a star.** Fill in the missing child's twins with Call home for the missing one, fill the storage, and hand in. It fails, shows the corrections, and says that it couldn't save. Reload, and the same twins are open as a first try. Put the call right, free the storage and hand in: the rule is Learned, and the card says that 1 of 1 missing children was noticed.
- **A hinted pair can come back and earn the star.** Take a hint on the missing child's twins, and press Practice twice. In my run that dealt the hinted pair again, under other names, and it earned the star.
- **A rollback counts another try as a first.** I overlooked Idris, pressed "Try it again", opened that save in 8c53bc6 and raised the alarm. That gave the pass, and the card counted the register twice.
- **A course from an earlier page keeps its pass,** even one that had hints or that a failed register has followed. I only read this one and its test.
- **Saving the school's rules drops the twins that are due,** even if only the name changed. I overlooked Idris and renamed the school, and got a register in place of the missing child's twins. The rule stayed Suspected.
- **At 320 by 568 with ten periods,** the page scrolls 6 pixels sideways, and the stamps cover half of the line that another try opens on. It fits at 390 by 800.

### What else was tried

- 6,000 rounds by a clerk with random mistaken rules and slips, at 150 schools and every stage, of which 2,050 were other tries. None of those gained a star, cleared a confusion or changed the record or the papers, and every save could be read back.
- The second clerk, who reads only the screen, on 720 rounds with every rule open, at 24 schools with odd bells and settings. It agreed with the page on every line.
- Double clicks and double taps on Hand in, "Try it again" and the button that moves on, in six window sizes. The second press can fall on a stamp of the round that opens, but it's dropped and writes nothing.
- Another try by keyboard alone, random clicks and reloads during one, keys with Ctrl or Meta, odd numbers and markup in the rules form, and the card's print styles.
