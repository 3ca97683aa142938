# Reviews

## 2027-01-09, of dd5e36f
One bug was found. It loses work, but takes two tabs and is rare.

### What was tried
- **All 2,997 exercises, in every hour,** through the rules. Nothing panicked at any run of safe readings. With a run of 3, the adviser's totals matched a separate count made from README.md. So did the order of the cards, with every town at normal.
- **The released page in Chromium,** from 360 to 1920 pixels wide, by mouse, touch and keys: keys pressed during a drag, held keys, double clicks, odd river numbers, sorted tables, replays, and a seventh attempt. A debrief of six Storm train attempts opens in about half a second.
- **Saved work:** two tabs, both playing, one asleep, one with the older page, full storage, a save cut short, and a killed browser.
- The project's 239 tests also pass with `--browser`.

### Bug: Leave drops work that another tab did, and even a different attempt
**Input**
1. On river 2 in One storm, finish attempt 1, and press **Try it again**.
2. In tab A, at Mon 06:00 with no moves, press **Leave the shift**. With the question still open, go to another address in that tab.
3. In tab B, leave attempt 2, and press **Try it again**. Warn Cotter, and work 20 hours, to Tue 02:00.
4. In tab A, press the browser's Back button, and then **Leave**.

**The right answer:** the question is gone when tab A comes back, or its yes does nothing. It was about an empty attempt that no longer exists. README.md says "A question goes if another tab changes the screen behind it", and "If another tab has changed the attempts before this one hears of it, beginning, leaving or dropping one does nothing".

**What it did:** the question was still up, over the new attempt's board. Leave dropped that attempt and its 20 hours, and only attempt 1 was left.

It was also seen in these ways:
- In step 2, tab A is frozen instead, as a browser does to a tab in the background.
- Tab A stays awake with the question open, while tab B works the same attempt on by 20 hours. The question stays, and Leave drops them.
- In a page test, those 20 hours are saved with `is_heard: false`. The tab still shows Mon 06:00, and Leave drops them.

### For the owner to decide
These aren't counted as bugs. Each follows from a rule or a gap that README.md names, except the last two. The adviser's figures are for a run of 3.

1. **A tab that still has the page from before attempts can replace them all, unasked.** With three attempts finished, a tab with the page of 7500d9c showed the briefing. **Start the shift** there replaced them in every tab. The old text is kept in storage under `shift.unread`, but the page offers no way back. A save that's cut short also opens the briefing without a word.
2. **A crash loses the last hours.** Chromium was killed after ten hours had been worked in ten seconds, and came back without all ten. The trainee has then seen readings that are still to come, in an attempt that isn't marked "With hindsight".
3. **A silence can keep a flooded town at watch.** On river 198 in Storm train, Elmstow is under water for four hours from Mon 15:00, by up to 76 cm, and the adviser misses it. At 16:00 it says only "The gauge is silent, so I can't count this hour as safe." 27 exercises have a silent, flooded town with no warning. In all, the adviser misses 438 of 16,021 floods.
4. **The worst flood can lose the top of its column by going silent.** On river 532 in One storm, Holt reads 132 cm over its line at Mon 16:00. At 17:00 it's silent and really 120 cm over, and goes under Cotter (22 cm over) and Ashford (at the line). This bears on README.md's open question.
5. **Some estimates are impossible, and are given as plainly as any other.** On river 187 in Twin storms, at Mon 16:00, Yarnton is told "I expect a flood in about 1 hour, reaching 11.87 m". It crests at 4.31 m. In 134 exercises, an estimate is more than 2 m over the town's real crest. In 12, one goes below zero, as Upwell's does to −1.10 m on river 5 in Twin storms, at Mon 16:00.
6. **The adviser can reassure a town that's climbing fast.** On river 377 in One storm, at Mon 16:00, Upwell is 35 cm below its line with ▲ 35 cm. It's left at normal, since "the water should stay 33 cm or more below the flood line". No town ever floods in the hour after normal, but one does after receding: Lynmoor, on river 181 in Storm train, which is called receding at Tue 09:00 with 1 cm of room.
7. **A phone's cards never show ▲ or ▼,** though README.md gives several rules by "its card shows ▲". The map and the chart's heading still have the arrow, but nothing gives the centimeters of the rise.
8. **Two tabs that save at the same instant lose one move.** Scripted clicks at the same moment lost one every time, and clicks 5 ms apart never did. A person could only meet this by moving a town while another window is playing.
