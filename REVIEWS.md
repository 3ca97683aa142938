# Reviews
The four bugs below have since been fixed, and a card that's let go away from the board now goes back. The owner has settled the other cases as built.

## 2027-01-09, of dd5e36f
One bug was found. It loses work, but takes two tabs and is rare.

### What was tried
- **All 2,997 exercises, in every hour,** through the rules. Nothing panicked at any run of safe readings. With a run of 3, the adviser's totals matched a separate count made from README.md. So did the order of the cards, with every town at normal.
- **The released page in Chromium,** from 360 to 1920 pixels wide, by mouse, touch and keys: keys pressed during a drag, held keys, double clicks, odd river numbers, sorted tables, replays, and a seventh attempt. A debrief of six Storm train attempts opens in about half a second.
- **Saved work:** two tabs, both playing, one asleep, one with the older page, full storage, a save cut short, and a killed browser.
- The project's 239 tests also pass with `--browser`.

### Bug: Leave drops work that another tab did, and even a different attempt
**Input**
1. On river 2 in One storm, finish attempt 1, and press **Try it again**.
2. In tab A, at Mon 06:00 with no moves, press **Leave the shift**. With the question still open, go to another address in that tab.
3. In tab B, leave attempt 2, and press **Try it again**. Warn Cotter, and work 20 hours, to Tue 02:00.
4. In tab A, press the browser's Back button, and then **Leave**.

**The right answer:** the question is gone when tab A comes back, or its yes does nothing. It was about an empty attempt that no longer exists. README.md says "A question goes if another tab changes the screen behind it", and "If another tab has changed the attempts before this one hears of it, beginning, leaving or dropping one does nothing".

**What it did:** the question was still up, over the new attempt's board. Leave dropped that attempt and its 20 hours, and only attempt 1 was left.

It was also seen in these ways:
- In step 2, tab A is frozen instead, as a browser does to a tab in the background.
- Tab A stays awake with the question open, while tab B works the same attempt on by 20 hours. The question stays, and Leave drops them.
- In a page test, those 20 hours are saved with `is_heard: false`. The tab still shows Mon 06:00, and Leave drops them.

### For the owner to decide
These aren't counted as bugs. Each follows from a rule or a gap that README.md names, except the last two. The adviser's figures are for a run of 3.

1. **A tab that still has the page from before attempts can replace them all, unasked.** With three attempts finished, a tab with the page of 7500d9c showed the briefing. **Start the shift** there replaced them in every tab. The old text is kept in storage under `shift.unread`, but the page offers no way back. A save that's cut short also opens the briefing without a word.
2. **A crash loses the last hours.** Chromium was killed after ten hours had been worked in ten seconds, and came back without all ten. The trainee has then seen readings that are still to come, in an attempt that isn't marked "With hindsight".
3. **A silence can keep a flooded town at watch.** On river 198 in Storm train, Elmstow is under water for four hours from Mon 15:00, by up to 76 cm, and the adviser misses it. At 16:00 it says only "The gauge is silent, so I can't count this hour as safe." 27 exercises have a silent, flooded town with no warning. In all, the adviser misses 438 of 16,021 floods.
4. **The worst flood can lose the top of its column by going silent.** On river 532 in One storm, Holt reads 132 cm over its line at Mon 16:00. At 17:00 it's silent and really 120 cm over, and goes under Cotter (22 cm over) and Ashford (at the line). This bears on README.md's open question.
5. **Some estimates are impossible, and are given as plainly as any other.** On river 187 in Twin storms, at Mon 16:00, Yarnton is told "I expect a flood in about 1 hour, reaching 11.87 m". It crests at 4.31 m. In 134 exercises, an estimate is more than 2 m over the town's real crest. In 12, one goes below zero, as Upwell's does to −1.10 m on river 5 in Twin storms, at Mon 16:00.
6. **The adviser can reassure a town that's climbing fast.** On river 377 in One storm, at Mon 16:00, Upwell is 35 cm below its line with ▲ 35 cm. It's left at normal, since "the water should stay 33 cm or more below the flood line". No town ever floods in the hour after normal, but one does after receding: Lynmoor, on river 181 in Storm train, which is called receding at Tue 09:00 with 1 cm of room.
7. **A phone's cards never show ▲ or ▼,** though README.md gives several rules by "its card shows ▲". The map and the chart's heading still have the arrow, but nothing gives the centimeters of the rise.
8. **Two tabs that save at the same instant lose one move.** Scripted clicks at the same moment lost one every time, and clicks 5 ms apart never did. A person could only meet this by moving a town while another window is playing.

## 2027-01-09, of 7d3dae8
This second review looked where the first didn't, and found three more bugs. None loses saved work. The first review's bug is still open, since no code has changed.

### What was tried
- **Where a card lands,** in the released page in Chromium: on each column's heading, and off the board, by mouse, finger and keys, from 360 to 1366 pixels wide. Also what a screen reader is told.
- **The trainee's scores as they're drawn,** in 300 shifts of random, copied, perfect and always-warned play. The headline, the scorecards, and every flood, false alarm and reversal matched a separate count made from README.md.
- **All 2,997 exercises as JavaScript and as native code.** The water, silences, advice, reasons and duty logs are the same in both. With a run of 3, none of the 719,280 reasons misstates a silence, a flood or a ▲, and the adviser never ends a shift on a false alarm.
- **Odd conditions:** high-contrast colors, storage that's blocked, a processor six times slower, a phone on its side, Caps Lock, keys behind dialogs, Enter held on a question, double taps that cross to the next screen, and the labels of all 999 maps.

### Bug 1: on a phone, a town dropped on the word "Warning" goes to Normal
**Input**
1. On a touch screen of 390 by 844, start river 2 in One storm, and go on to Mon 12:00.
2. Put Quarley on Watch.
3. Drag its card until the finger is on the middle of the heading "Warning", and let go.
4. Finish the shift with no more moves.

**The right answer:** Quarley is at Warning, and its flood at Mon 13:00 has an hour's notice. The finger was inside the red column, on its name, and the duty log says to "drag it to Warning".

**What it did:** Quarley was lowered to Normal, and the debrief has its flood as "Missed". The only sign before the drop was a pale gap at the foot of Normal.

It's the same at 360 and 430 pixels wide. About the top 24 pixels of both lower columns count as the column above, so a town dropped on "Receding" goes to Watch, and one from Normal dropped on "Warning" stays at Normal. A mouse does it too in a window 500 pixels wide, over a thinner strip. Drops on the headings were right at 800, 820 and 1366.

### Bug 2: in high-contrast colors, the selected town's card has no name
**Input:** turn on forced colors, as Windows' contrast themes do. Here that was Chromium's emulation of `forced-colors: active`. Start river 2 in One storm.

**The right answer:** all six cards have names, and Cotter's is marked as selected.

**What it did:** Cotter's card says "199 cm below the line", with a blank where its name should be. The name is white on white in a light theme, and black on black in a dark one. It happens to whichever town is selected, in a shift and in a replay.

### Bug 3: a screen reader is told the wrong place for a dropped card
**Input:** on river 2 in One storm, at Mon 15:00, warn Rushden. Focus "Move Quarley", and press Space, Right, Right, Down and Space.

**The right answer:** Quarley is announced as first in Warning, or with no place at all. It's 1 cm from its line, and README.md says that a moved town "takes its place at once, wherever it was dropped".

**What it did:** the live region said "Dropped Quarley, 2 of 2 in Warning", while Quarley was rightly drawn first. Within a column, it announces a move that never happened. At Mon 06:00, Space, Down, Down and Space on "Move Fenwick" gives "Dropped Fenwick, 3 of 6 in Normal", and Fenwick is still first. Since the order means nearness to flooding, the listener is told that the most urgent town is a less urgent one.

### For the owner to decide
These aren't counted as bugs, and are in addition to the first review's.

1. **Letting go of a card away from the board still moves it.** At 1366 by 768, Cotter went from Normal to Watch when dropped on the map, to Warning on the clock, and to Receding on the chart or the duty log. A trainee may do that to call a drag off.
2. **Tapping a card's handle and then a column's heading cancels the move.** A tap lower in the column makes it.
3. **1,329 floods begin and end inside a silence,** in 1,079 exercises. They're scored, as README.md says, but no reading or line of the duty log ever shows them. On river 173 in Twin storms, Quarley is under water for four hours from Mon 13:00, by up to 101 cm.
4. **A gauge that has just come back can be called crested while it's climbing fast.** On river 347 in Twin storms, at Tue 03:00, Norwick is told that the water "should rise no further". It really rose 54 cm in that hour, and rises 23 cm in the next.
5. **The replay's header leaves little room at 400% zoom.** In a window of 320 by 256, it's 185 pixels tall and doesn't scroll away.
