# River Warning Level Board

An exercise for trainee flood forecasters. The page invents a branching river and reveals its gauges an hour at a time, while you move six towns through normal, watch, warning and receding. An adviser works the same shift from the same readings. The debrief then shows what the river really did, and compares the two of you.

It's written in Stet, and has no server. Stet's pages are experimental, and this one has only been tried in Chromium.

    stet run        # serves it at http://127.0.0.1:8080, and needs Node 22.15 or later
    stet test       # runs the tests, of which the page's need Chromium (--scripts adds test/)
    stet prove      # proves the claims
    stet release    # writes the site to site/dist

## How to use it
1. Choose a river, the weather, and how many safe readings the adviser needs before it stands down. You can hide the adviser until the debrief. A river's number and the weather always give the same exercise, so a class can share one.
2. Press **Next hour** or **Play**. Pick any station on the map for its chart. Drag a town to another column, or use the buttons above its chart. Press `?` for the keys.
3. Read the debrief. Replay any hour to see what could have been seen, and work the shift again from there or from the start.

Levels are issued when the hour ends, so you can change your mind until then. One press of N ends one hour, however long it's held. Your attempts are saved in the browser, and are the same in every tab. A browser that crashes may lose the last minute of them.

### Moving a card
- **A dragged town goes to the column that the pointer or finger is over when it's let go.** That's the whole colored box, with its heading and edges. The strip between two columns counts as the one to its left or above it. A finger rests on a card to lift it, or takes it by its handle, and the page scrolls when it's carried near the window's edge.
- **To call off a drag,** let go outside the four columns, or press Escape. The town keeps its level. The top bar counts as outside, even when a column has scrolled under it.
- **By the keys,** Space or Enter on a card's handle picks it up and drops it, Left and Right choose a column, and Escape or Tab puts it back.
- **By two taps,** tap the handle, and then a column below its heading. A tap anywhere else puts it back.

While a card is held, the column that it would land in is outlined, and marks the place that it would take. A screen reader is told the town and that column as the card is picked up, carried, dropped or put back, and is given no place in the column.

### The order of the cards
Each column is ordered by how near the water is to the town's flood line in the hour shown, in a shift and in a replay. From the top down, it has:
1. Flooded towns, the deepest first, and then any at the line.
2. Towns whose own gauge is silent.
3. The rest, from the least room to the most.

It goes by the centimeters on the card, and not by its bar, its ▲ or the adviser. Ties keep the river's order, from the hills down, and so do silent towns.

The order is worked out afresh each hour. A town that's moved takes its place at once, wherever it was dropped, so cards can't be arranged by hand. The selection and the keyboard's focus stay with their town. J and K go through the towns from the hills down, whatever the order of the cards.

### The replay
**Replay the shift** opens the first hour. An hour on a town's timeline opens that hour with the town selected, and so does a row of "Every false alarm" or "Every reversal". A row of "Every flood" opens the hour before the flood began.

The replay shows the map, chart, cards and duty log as they stood in that hour, with the levels that you issued in it. The adviser shows even if you worked alone. Any station can be selected, but nothing can be moved. The buttons, the slider and the left and right arrow keys step through the hours, and stop at the first and last. J and K select towns, as in a shift. **Back to the debrief** or Escape closes it, and the debrief is as you left it.

**Show the real water** adds the selected station's real level to its chart, through silences and the next 8 hours, up to the shift's end. The chart's scale grows if it has to, and nothing else changes. The switch is off whenever the replay opens.

### Attempts
- **Work again from here** begins a new attempt in the replay's hour, with the same settings. Earlier hours keep the levels that you issued, that hour begins with the replay's levels, and later moves aren't carried over. **Try it again** begins one in the first hour, all at normal. Neither asks first, unless six are kept.
- While an attempt is unfinished, no tab shows a debrief or a replay, and no other attempt can begin. Leaving it asks first, and drops only that attempt, whose number goes to the next one. **New river** asks first, and drops them all.
- Once two are finished, the debrief lists them, numbered as they finished, and choosing one shows its debrief. The latest shows after a reload, and when an attempt ends or is left. All but attempt 1 are marked "With hindsight".
- Six are kept. Beginning another then asks to drop the earliest after attempt 1. A yes drops it at once, even if the new attempt is then left, and the others keep their numbers.
- Which attempt is chosen, and any replay, belong to one tab and aren't saved. If another tab has changed the attempts before this one hears of it, beginning, leaving or dropping one does nothing, and the tab catches up. A question goes if another tab changes the attempts behind it, even by one move or one hour, and can then be asked again.
- A shift that was saved before there were attempts opens as attempt 1. The page of that time can't read attempts, so reload any tab that still has it.

## How it's scored
The owner has settled these rules, and the adviser's below.

- A **flood** is an unbroken run of hours with the real water at or over a town's flood line, whether or not its gauge reported.
- **Notice** is the unbroken warning in the dry hours just before a flood, up to 8 hours. A flood with none was **missed**. A watch gives no notice.
- A flood is **abandoned** if it had notice, but one of its hours had no warning. Its notice still counts. The summary counts yours, if there are any, and "Every flood" marks each with the hour its warning was first lifted.
- A **false alarm** is a warning with no flood during it, or at the reading that ended it.
- A **needless reversal** is a move against the direction of the town's last move, within 4 hours of it. Standing down isn't one if the town has been flooded since that move. From the lowest up, the levels are normal, receding, watch and warning, and a town may go from any to any other.
- **Unwarned flood hours** are flooded hours without a warning, and **idle warning hours** are those that were neither notice nor flood.
- The headline judges safety by floods missed or abandoned, added together, and then by notice less unwarned hours. It judges trouble by idle hours, plus 3 for each false alarm or reversal.

## How the adviser works
The adviser fits each town's travel times, and the share of a rise that arrives, to the rises seen so far. It looks 8 hours ahead, and warns of a flood that's 6 hours off or less. It watches one that's further off, and water that should rise by more than 3 cm to within 40 cm of the line. Water that's within 40 cm but shouldn't rise leaves a town at normal, even if its card shows ▲.

The adviser waits for its run of safe readings before it lowers any level. A warning always needs a fresh run, but a watch doesn't, so one can be lifted after a single hour. A reading is **safe** if the town is below its line, no such warning is called for, and neither its gauge nor one directly upstream is silent. While one of those is silent, the adviser's reason says so, and never says that the water has stopped rising.

While a town's own gauge is silent, and its last reading showed ▲, the adviser carries that rise on from that reading, undiminished each hour. If that reaches the line by 6 hours from the present hour, it warns, and stands down as from any warning. When only this calls for the warning, the reason says that the gauge went silent on a rising river. The carried rise is no part of any estimate or chart.

The adviser lifts no warning in an hour when any gauge upstream of the town is silent, however far up. Safe readings still count, and the warning ends in the first hour with a full run and no such silence. When only this keeps it up, the reason says that a gauge further upstream is silent. A distant silence raises no level, and holds no watch or receding.

A town is **rising** in an hour if either of these holds:
- Its reading is more than 3 cm above the previous hour's, which is when its card shows ▲. If either hour was silent, only the estimate decides.
- The adviser's estimate for any of the next 8 hours is more than 3 cm above the present reading.

Wherever the adviser would give or keep receding for a rising town, it gives watch, and goes on as from any other watch. It also gives watch wherever it would lower a town to normal in an hour when the card shows ▲, though a ▲ alone doesn't raise a town from normal. In each such hour, the reason says that the water is still rising or, if only the estimate rises, that it's expected to rise. You may still put any town at any level.

If a flooded town shows ▲ but its estimate doesn't rise, the reason says that the water is still rising, but should be near its crest. Behind a silence just upstream, it says instead that the water may go higher.

### Its limits
- A silence that begins before the rise may still hide a flood.
- Carrying a rise into a silence costs some false alarms.
- Estimates have no limits, so a few put a crest meters over the line, or go below zero.

## The rules that it keeps
These are proved for every input, apart from the parts that "Where the proofs stop" lists. That the page never stops with an error is only tested.

**Advice uses only readings already revealed.** If two exercises on the same river have shown the same readings, the board is given the same advice, estimates and travel times, whatever comes later and whatever a silent gauge hides. Later readings never change an earlier hour's advice. The board gets the present hour's advice for every town, or for none if you work alone.

**A silent gauge is never treated as a low one.** While a gauge is silent, the estimate of its level never falls, and the next town's estimate never falls on its account. A town is on watch or warning whenever its gauge or one directly upstream is silent, and such an hour never counts toward standing down. The real water may still be well above the estimate.

**The adviser lowers a warning only after the chosen run of safe readings.** It lowers no level until it has had that many in a row, and the board and the debrief both use the run that the shift began with.

**The adviser warns just when a flood looks 6 hours off or less.** It goes by the town's estimate, or by the rise that the town's gauge showed as it went silent. So a town that reads at or over its line always has a warning. The warning ends as soon as the run of safe readings is full and no gauge upstream is silent, however far up.

**The adviser takes no town off normal without cause.** There are three causes, and any one is enough: an estimate that reaches the line within 8 hours, a silence there or directly upstream, or water that should rise by more than 3 cm to within 40 cm of the line. A town on watch or receding goes back to normal after a full run of safe readings, if its estimate stays more than 40 cm below the line and its card shows no ▲.

**The adviser never calls a rising town receding,** on the board or in the debrief. Nor does it give receding or normal while a town's estimate reaches the line within 8 hours. When a warning ends, the town goes to watch in either case, and otherwise to receding.

**The adviser never lowers a town to normal beside a ▲.** A town that was at any other level gets watch or warning in such an hour.

**Each flood at each town is scored exactly once.** For both forecasters, every flooded hour is in exactly one scored flood, and no flood is split or made up. The totals count it as just one of missed, abandoned, or warned throughout.

**The adviser never abandons a flood.** Once it has given notice of one, the warning stays up until the flood is over, even if the gauge goes silent. It can still miss a flood, and leave a silent town at watch while it's under water.

**The debrief scores what was said at the time.** Your levels are those that stood when each hour ended, and the adviser's are those that it gave in that hour. Notice, abandoned floods, false alarms, reversals, and unwarned and idle hours are just as "How it's scored" defines them, and each forecaster's totals add up their own towns. Each row of "What patience costs" has the totals that the adviser would have had if you'd chosen that run. Safety and trouble are weighed as "How it's scored" says, and the headline never says that you did as well if you missed or abandoned more floods.

**A move can't be backdated.** It changes no earlier hour and no other town. Nothing that's done to a shift changes its past or its settings. An hour ends only once, however many windows ask to end it.

**A replay has only what was known in its hour, with the advice given then.** It's the board of that hour with the adviser in view, whatever came later and whatever a silent gauge hid. It has your levels of that hour and no later move, and both forecasters' levels are those that the debrief scores. The real water is worked out apart from it, and is the station's true level up to 8 hours on, or the shift's end.

**A new attempt keeps its source's levels in every earlier hour,** however it's then worked. It begins with the source's levels of that hour and its settings, and has none of its later moves. One from the start begins all at normal. Two shifts with the same settings and the same levels in every hour get the same scores, so it scores just as if it had been worked straight through.

**A finished attempt never changes, and is never dropped without a yes.** Only two things drop one: making room when six are kept, which drops the earliest after attempt 1 and no other, and leaving the river. Each needs a yes first, and does nothing if the attempts have changed since the question was asked. No more than six are kept, and their numbers only go up.

**An unfinished attempt is never replaced,** by the briefing or by another attempt. Leaving it needs a yes first, and drops no finished attempt.

**A yes never drops work that was done after its question was asked.** Leave drops an attempt if it's just as it was when you were asked, in the same hour and with the same moves, and otherwise changes nothing.

**Every town is on the board just once, in the column of its level,** and each column is in the order that "The order of the cards" gives. So in any column, a town that's flooded or silent is never under one that reads below its line.

**A column's order gives nothing away.** It's the same whether or not the adviser is shown, whatever comes later and whatever a silent gauge hides. A replay has the same columns as a shift that had the same levels in that hour.

### Where the proofs stop
The proofs cover what's worked out in site/src/rules, and not how it's shown or saved. Outside that folder, they cover just two things: that a yes comes before an attempt is dropped, and that the briefing replaces nothing. They say what follows from the adviser's estimate, and not that it's right. These are only tested:
- How good the estimates are. That includes learning travel times and shares, which leaves out silent hours, and taking a silent hill gauge to rise at least as fast as the hill gauges' average.
- That all 999 rivers are trees, that in each weather they have fair floods and a town that's spared, and that no exercise's water or silences have changed, which a saved shift relies on.
- Which headline you get, unless you missed or abandoned more floods than the adviser. So "You outdid the adviser" isn't proved to be deserved.
- The adviser's reasons, the duty log, the summary, who did better on each scorecard, and how the debrief's tables and the list of attempts are filled in.
- That no other town changes level when you make a move or end an hour. That's proved of a shift, but not of the attempt that holds it.
- That the page starts the shift that you chose, and gives the rules the right exercise, attempt, hour and run. That includes which hour and town a row or a timeline opens.
- That a yes was the answer to the right question, and is checked against the attempt as it was when that was asked. Also that a question goes when another tab changes the attempts, that the tab catches up, that the page has no other way to replace the saved attempts, and that an older shift opens as attempt 1.
- That no tab shows a debrief or a replay while an attempt is unfinished, and that the real water is only drawn when it's switched on.
- That a dragged town goes to the column that it's let go over or else keeps its level, and that what a screen reader is told of a card agrees with the board. No real phone or screen reader has been tried.
- That the selection and the focus stay with a town, and that dragging a card within its column changes nothing that's saved. The order is never saved, and neither the adviser nor the scoring reads it.
- That in high-contrast colors the words on each screen can be read, and the selected town's card stands out. That's in Chromium's emulation of them.
- All that's drawn, including that the cards, the chart and the map show what they're given and nothing unrevealed, and the dragging, keys, clock and saving. That includes a held N ending one hour.

No rule protects the browser's storage. Work can be lost without a yes if the browser crashes, if the save is damaged, if two tabs save at the same instant, or if a tab that still has the page from before attempts starts a shift.

## The code
| Where | What |
|-|-|
| site/src/rules | Plain functions, with the claims about the exercise. `basin` and `weather` invent a `scenario`. `routing`, `forecast` and `stance` make up the `adviser`. `score`, `review` and `verdict` judge a `shift`. `columns` orders the board's cards. `replay` goes back to one of its hours, and `attempts` keeps several. |
| site/src/desk.stet | The saved attempts. Everything else is worked out from them. |
| site/src/views | The three screens, `briefing`, `duty` and `debrief`, the `replay` that covers the debrief, and their parts. `carrying` follows a card that's in hand, and `questions` asks before anything is dropped. |
| test | A script that looks at the built page in high-contrast colors, which a page test can't turn on. |
| proofs/found | Proofs that took a long search, which `stet prove` saves. |

It uses Stet's look, extra/sortable/dragging, extra/data_table, icons, and the dialog, list_keys, shortcuts and tooltips widgets. It leaves out extra/sortable's board, which is for lists that are ordered by hand: that drops a card in the nearest list, however far off, and announces places that a card wouldn't take here. It leaves out toasts, which would cover a column and vanish, where the duty log stays. It leaves out tabs and extra/zoomable, since a forecaster needs the whole river, the chart and the board at once, and attempts are compared side by side. It leaves out extra/panes, since the layout has to fold into one column on a phone.
