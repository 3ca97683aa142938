# River Warning Level Board

This page lets trainee flood forecasters practice when to warn and when to stand down. It invents a branching river and reveals its gauges an hour at a time, while you move six towns through normal, watch, warning and receding. An adviser works the same shift from the same readings. A debrief then shows what the river really did, and compares the two of you.

## Start it
The page is written in Stet, and has no server of its own. With Stet and Node 22.15 or later, run this in the project's folder, and open http://127.0.0.1:8080.

    stet run

Stet's pages are experimental, and this one has only been tried in Chromium.

## Work a shift
1. Choose a river, the weather, and how many safe readings the adviser needs before it stands down. You can hide the adviser until the debrief. The same river and weather always give the same exercise, so a class can share one.
2. Press **Next hour** or **Play** for new readings, and pick any station on the map to see its chart. To change a town's level, drag its card to another column, or use the buttons above its chart. Levels are issued when the hour ends, so you can change your mind until then. Press `?` for the keys.
3. Read the debrief. You can replay any hour to see what could have been seen, and work the shift again from there.

### An example
Enter river number 2, choose **One storm**, leave the safe readings at 3, and press **Start the shift**. Press **Next hour** to reach each of these times, and make its move.

| Time | Town | Drag it to |
|-|-|-|
| Mon 09:00 | Quarley | Warning |
| Mon 13:00 | Rushden | Warning |
| Mon 15:00 | Quarley | Normal |
| Mon 18:00 | Fenwick | Warning |
| Mon 19:00 | Rushden | Normal |
| Mon 23:00 | Fenwick | Normal |

Go on to Tue 11:00, and press **End the shift**. The debrief says:

> You outdid the adviser.
>
> You warned of 3 of 3 floods, gave 10 hours of notice in all, and raised 0 false alarms.

## What's proved, and what's only tested
These four promises are proved for every input, and so is each rule that a later section calls proved.

- **Advice uses only readings already revealed.** If two exercises on one river have shown the same readings, they get the same advice, estimates and travel times, whatever comes later or a silent gauge hides. Later readings never change earlier advice.
- **A silent gauge is never treated as a low one.** While a gauge is silent, its estimate never falls, and the next town's never falls on its account. The adviser has a town on watch or warning whenever its gauge or one directly upstream is silent.
- **The adviser lowers a warning, or any level, only after the chosen run of safe readings in a row.** A reading is safe if the town is below its line, its estimate doesn't reach the line within 6 hours, and neither its gauge nor one directly upstream is silent.
- **Each flood at each town is scored exactly once.** For both forecasters, no flood is left out, split or made up, and the totals count each as just one of missed, abandoned, or warned throughout.

The proofs cover what's worked out in site/src/rules. Outside that folder, they only show that a yes comes before an attempt is dropped, and that the briefing replaces nothing. The rest is only tested:

- Tests check how good the adviser's estimates are. The proofs say what follows from an estimate, and not that it's right.
- Tests check that all 999 rivers are trees, with fair floods and a spared town in each weather. They also check that no exercise's water or silences have changed, which a saved shift relies on.
- Tests check that the page starts the shift that you chose, gives the rules the right exercise, attempt, hour and run, and never stops with an error.
- Tests check the dragging, keys, clock and saving, and all that's drawn or put into words. That includes showing nothing unrevealed, and being readable in high-contrast colors, with the selected card standing out. Touch and high contrast are Chromium's emulations, and no real phone or screen reader has been tried.

## The rules in detail
### The shift
It's proved that a move changes no earlier hour and no other town, and that nothing changes a shift's past or its settings. An hour ends only once, however many windows ask to end it. That the attempt around the shift leaves the other towns alone too is only tested, as is the rest of this section.

You may move any town from any level to any other. One press of N ends one hour, however long it's held. J and K select the towns from the hills down, whatever the order of the cards. The selection and the keyboard's focus stay with their town.

- **A dragged town goes to the column that it's let go over.** That's the whole colored box, with its heading and edges, and the strip to its right or below it. A finger rests on a card to lift it, or takes it by its handle, and the page scrolls when it nears the window's edge.
- **To call off a drag,** let go outside the four columns, or press Escape. The top bar counts as outside, even when a column has scrolled under it.
- **To use the keys,** press Space or Enter on a card's handle to pick it up and to drop it. Left and Right choose a column, and Escape or Tab puts it back.
- **To use two taps,** tap the handle, and then a column below its heading. A tap anywhere else, even on the heading, puts it back.

While a card is held, the column that it would land in is outlined, and marks the place that it would take. A screen reader is told the town and that column, but no place in it, as the card is picked up, carried, dropped or put back.

### The order of the cards
It's proved that every town is on the board just once, in the column of its level, and that each column has this order in the hour shown:
1. Flooded towns come first, from the deepest, and then any at the line.
2. Towns whose own gauge is silent come next.
3. The rest follow, from the fewest centimeters of room to the most.

Ties and silent towns go from the hills down. It's also proved that the order gives nothing away: it doesn't depend on the adviser, later readings or what a silence hides, and a replay has the same order as a shift with the same levels.

It's only tested that a moved town takes its place at once, wherever it's dropped, and that a drag within a column changes nothing. The order is never saved, and neither the adviser nor the scoring reads it.

### The adviser
The adviser estimates each town's water for the next 8 hours. It fits travel times, and the share of a rise that arrives, to the rises seen so far, leaving out silent hours. It takes a silent hill gauge to rise at least as fast as the hill gauges' average.

A card shows ▲ when its reading is more than 3 cm above the previous hour's, and neither hour was silent. A town is **rising** if it shows ▲, or if its estimate goes more than 3 cm above the present reading.

These rules are proved:
- **It issues a warning just when a flood looks 6 hours off or less,** so a town that reads at or over its line always has a warning. It goes by the estimate. If the town's gauge went silent on a ▲, it also carries that rise on from the last reading, undiminished each hour.
- **A warning ends** in the first hour with a full run of safe readings and no silent gauge upstream, however far up. Safe readings still count during a distant silence. The town then goes to watch if it's rising or its estimate reaches the line, and otherwise to receding.
- **Just three things take a town off normal,** and each keeps it at watch or warning. They are an estimate that reaches the line, a silence there or directly upstream, and water that should rise by more than 3 cm to within 40 cm of the line. So a ▲ alone doesn't, even within 40 cm.
- **A town on watch or receding goes back to normal** after a full run, if its estimate stays more than 40 cm below the line and it shows no ▲.
- **It never calls a rising town receding, or lowers a town to normal beside a ▲.**
- **It never abandons a flood** that it gave notice of, even if the gauge goes silent.
- **The board has the present hour's advice** for every town, or for none if you work alone. The board and the debrief both use the run that the shift began with.

These are only tested:
- Where a rise rules out receding or normal, the adviser gives watch, and goes on as from any other watch. Its reason says that the water is still rising or, if only the estimate rises, that it's expected to rise.
- A warning always needs a fresh run of safe readings. A watch doesn't, so one can be lifted after a single hour.
- While a town's gauge or one directly upstream is silent, the reason says so, and never says that the water has stopped rising.
- A carried rise is no part of any estimate or chart. When only it calls for a warning, the reason says that the gauge went silent on a rising river.
- A distant silence raises no level, and holds no watch or receding. When only it keeps a warning up, the reason says that a gauge further upstream is silent.
- If a flooded town shows ▲ but its estimate doesn't rise, the reason says that the water is still rising, but should be near its crest. Behind a silence just upstream, it says that the water may go higher.

### Scoring
It's proved that the debrief scores your levels as they stood when each hour ended, and the adviser's as it gave them in that hour. Each forecaster's totals add up their own towns, by just these definitions:
- A **flood** is an unbroken run of hours with the real water at or over a town's flood line, whether or not its gauge reported.
- **Notice** is the unbroken warning in the dry hours just before a flood, up to 8 hours. A watch gives none, and a flood with none was **missed**.
- A flood is **abandoned** if it had notice, but one of its hours had no warning. Its notice still counts.
- A **false alarm** is a warning with no flood during it, or at the reading that ended it.
- A **needless reversal** is a move against the direction of the town's last move, within 4 hours of it. Standing down isn't one if the town has been flooded since that move. From the lowest up, the levels are normal, receding, watch and warning.
- **Unwarned flood hours** are flooded hours without a warning, and **idle warning hours** are those that were neither notice nor flood.

Two more things are proved. Each row of "What patience costs" has the totals that the adviser would have had with that run. The headline weighs safety by floods missed or abandoned, added together, and then by notice less unwarned hours, and trouble by idle hours, plus 3 for each false alarm or reversal. It never says that you did as well if you missed or abandoned more floods.

Beyond that, which headline you get is only tested, so "You outdid the adviser" isn't proved to be deserved. The scorecards, the tables and the summary are only tested too. The summary counts your abandoned floods, if there are any, and "Every flood" marks each with the hour that its warning was first lifted.

### The replay
It's proved that a replay has only what was known in its hour, with the advice given then, even if you worked alone. It has your levels of that hour and no later move, and both forecasters' levels are those that the debrief scores. The real water is worked out apart from it, and is a station's true level through any silence and up to 8 hours on, or to the shift's end.

These are only tested:
- **Replay the shift** opens the first hour. An hour on a town's timeline opens that hour with the town selected, and so does a row of "Every false alarm" or "Every reversal". A row of "Every flood" opens the hour before the flood began.
- The map, chart, cards and duty log are as they stood then. Any station can be selected, and J and K work, but nothing can be moved.
- The buttons, the slider and the left and right arrow keys step through the hours, and stop at the first and last. **Back to the debrief** or Escape returns to the debrief as you left it.
- **Show the real water** adds it to the selected station's chart, whose scale grows if it has to. Nothing else changes, and the switch is off whenever the replay opens.

### Attempts
These rules are proved:
- **Work again from here** begins a new attempt in the replay's hour, with the same settings and that hour's levels. Earlier hours keep your levels however it's then worked, and later moves aren't carried over. It scores just as if it had been worked straight through. **Try it again** begins one in the first hour, all at normal.
- An unfinished attempt is never replaced, by the briefing or by another attempt. Leaving it needs a yes, and drops only that attempt.
- A finished attempt never changes. At most six are kept, and their numbers only go up. Only two things drop one, and each needs a yes. **New river** drops them all, and beginning a seventh drops the earliest after attempt 1.
- A yes never drops work that was done after its question was asked. If what it was about has changed, even by one move or one hour, it does nothing.

These are only tested:
- Beginning an attempt asks nothing unless six are kept. A yes then drops one at once, even if the new attempt is later left, and the others keep their numbers. The number of an attempt that's left goes to the next one.
- While an attempt is unfinished, no tab shows a debrief or a replay.
- Once two are finished, the debrief lists them, numbered as they finished, and choosing one shows its debrief. The latest shows after a reload, and when an attempt ends or is left. All but attempt 1 are marked "With hindsight".
- Attempts are saved in the browser, and are the same in every tab. The choice of attempt, and any replay, belong to one tab and aren't saved.
- A yes is the answer to the right question, and is checked against the attempts as they were when it was asked. The page has no other way to replace them.
- A question goes when another tab changes the attempts, and can then be asked again. If this tab hasn't yet heard of the change, beginning, leaving or dropping an attempt does nothing, and the tab catches up.
- A shift that was saved before there were attempts opens as attempt 1.

## Limits
- A silence that begins before the rise may hide a flood, so the adviser can miss one, and leave a silent town at watch while it's under water.
- A flood can begin and end inside a silence, and is still scored.
- Carrying a rise into a silence costs some false alarms.
- The adviser can say that the water should rise no further, or stay below the line, while it's climbing fast.
- Estimates have no limits, so a few put a crest meters over the line, or go below zero. The real water may also be well above the estimate.
- A phone's cards leave out their ▲ and ▼.
- No rule protects the browser's storage. A crash may lose the last minute of work. Work can also be lost if the save is damaged, or if two tabs save at the same instant.
- The page from before attempts can't read them, and replaces them if it starts a shift, so reload any tab that still has it.

## The code
    stet test       # runs the tests, of which the page's need Chromium (--scripts adds test/)
    stet prove      # proves the claims
    stet release    # writes the site to site/dist

| Where | What it has |
|-|-|
| site/src/rules | These are plain functions, with their claims and tests. `basin` and `weather` invent a `scenario`. `routing`, `forecast` and `stance` make up the `adviser`. `score`, `review` and `verdict` judge a `shift`. `columns` orders the cards, `replay` goes back to an hour, and `attempts` keeps several shifts. |
| site/src/desk.stet | This saves the attempts, from which everything else is worked out. |
| site/src/views | These are the three screens, `briefing`, `duty` and `debrief`, the `replay` that covers the debrief, and their parts. `carrying` follows a card that's in hand, and `questions` asks before anything is dropped. |
| site/src/*.tests | The page's tests have a file for each subject, such as `moving`, `clock` or `saving`. `helpers` has the steps that they share. |
| test | A script looks at the built page in high-contrast colors, which a page test can't turn on. |
| proofs/found | `stet prove` saves the proofs that took a long search here. |

The page uses Stet's look, extra/sortable/dragging, extra/data_table, icons, and the dialog, list_keys, shortcuts and tooltips widgets. It leaves out these parts:
- extra/sortable's board is for lists that are ordered by hand. It drops a card in the nearest list, however far off, and announces places that a card wouldn't take here.
- Toasts would cover a column and vanish, where the duty log stays.
- Tabs and extra/zoomable would hide things. A forecaster needs the whole river, the chart and the board at once, and attempts are compared side by side.
- extra/panes wouldn't do, since the layout has to fold into one column on a phone.
