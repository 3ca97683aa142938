// The debrief's headline, scorecards, timelines and tables. On river 1 in one storm, the adviser
// warns Selwyn in hours 4 to 13, Quarley in 5 to 13, Yarnton in 6 to 18, and Bramwell, which stays
// dry, in 8 to 13.
import test_tabs { BrowserTab, css }
import ./helpers { clock, corners, number_in, rows, selected, start_shift, towns_at, work }
import ./rules/spans { numbers }

with test_tabs

// Warns Selwyn in time, Lynmoor for nothing, Quarley too late and Yarnton not at all.
fn finish_mixed_shift() -> BrowserTab {
  tab = start_shift(1, :single)
  work(tab, until: 29, calls: [
    (5, "Selwyn", "Warning"),
    (5, "Lynmoor", "Warning"),
    (9, "Lynmoor", "Normal"),
    // A move that's taken back within its hour is never issued.
    (9, "Penny", "Warning"),
    (9, "Penny", "Normal"),
    (11, "Quarley", "Warning"),
    (14, "Quarley", "Receding"),
    (14, "Selwyn", "Receding"),
  ])
  tab.click("End the shift")
  tab
}

// The first hour and the length of a band on a timeline, which is 1,000 wide.
fn band(tab: BrowserTab, selector: Str, hours: F64 = 30.0, which: Str = "rect") -> List<Int> {
  ["x", "width"].map(name => {
    length = number_in(tab.attribute(css("{selector} {which}"), name))
    (length * hours / 1000.0).round().to_int_clamped()
  })
}

// This is README.md's example.
test "three timely warnings outdo the adviser, and leave no false alarm or reversal to list" {
  set_time_limit(2m)
  tab = start_shift(2, :single)
  work(tab, calls: [
    (3, "Quarley", "Warning"),
    (7, "Rushden", "Warning"),
    (9, "Quarley", "Normal"),
    (12, "Fenwick", "Warning"),
    (13, "Rushden", "Normal"),
    (17, "Fenwick", "Normal"),
  ])
  expect tab.texts(css("h1, .summary")) == [
    "You outdid the adviser.",
    "You warned of 3 of 3 floods, gave 10 hours of notice in all, and raised 0 false alarms.",
  ]
  expect tab.has_text(css("#alarms"), "Neither of you raised a false alarm.")
  expect tab.has_text(css("#reversals"), "Neither of you made a needless reversal.")
}

test "the debrief compares the trainee's totals with the adviser's" {
  set_time_limit(2m)
  tab = finish_mixed_shift()

  // The trainee's trouble comes to 8 + 3 × 2 hours, and the adviser's to 12 + 3 × 1.
  expect tab.texts(css("h1")) == ["You troubled the towns less, but the adviser kept them safer."]
  expect tab.texts(css(".summary"))
    == ["You warned of 1 of 3 floods, gave 3 hours of notice in all, and raised 1 false alarm."]
  expect tab.texts(css(".scorecards h2")) == [
    "Hours of notice",
    "Missed floods",
    "Needless reversals",
    "False alarms",
    "Unwarned flood hours",
    "Idle warning hours",
  ]
  expect tab.texts(css("[data-who=You] b")) == ["3", "2", "1", "1", "5", "8"]
  expect tab.texts(css("[data-who=Adviser] b")) == ["16", "0", "0", "1", "0", "12"]
  expect tab.attribute(css("[data-measure=notice] [data-who=You] .track span"), "style")
    == "width: 18%;"
  expect tab.texts(css("[data-standing]")) == [
    "Adviser did better", "Adviser did better", "Adviser did better", "Tied", "Adviser did better",
    "You did better",
  ]
}

test "the timelines show each flood, each warning and how it turned out" {
  set_time_limit(2m)
  tab = finish_mixed_shift()
  expect band(tab, "[data-town=Yarnton] .flood") == [13, 4]
  expect band(tab, "[data-town=Selwyn] [data-who=You] [data-level=warning]") == [5, 9]
  expect band(tab, "[data-town=Yarnton] [data-who=Adviser] [data-level=warning]") == [6, 13]
  expect tab.texts(css("[data-who=You] .outcome")) == ["3 h ▸", "missed ▸", "missed ▸"]
  expect tab.texts(css("[data-who=Adviser] .outcome")) == ["4 h ▸", "5 h ▸", "7 h ▸"]
  expect tab.count(css("[data-town=Lynmoor] [data-who=You] :is(.false-alarm, .reversal)")) == 2
  expect tab.attribute(css(".reversal"), "transform") == "translate(300 23.5)"
  expect tab.texts(css(".timeline small"))[..2] == ["Crest 18 cm over", "Crest 106 cm under"]
}

test "a timeline's water is over its flood line in just the hours of the flood" {
  set_time_limit(2m)
  tab = finish_mixed_shift()
  line = corners(tab, "[data-town=Yarnton] .flood-line")[0].1
  water = corners(tab, "[data-town=Yarnton] .water")
  expect numbers(0, 30).filter(hour => water[hour].1 <= line) == [13, 14, 15, 16]
}

test "a flood that begins behind a silent gauge is scored once, and so is the next one there" {
  set_time_limit(2m)
  tab = start_shift(212, :wild)
  work(tab, until: 48)

  // Dunmere is silent in hours 9 to 12, and floods in hours 10 to 13 and 22 to 24.
  expect band(tab, "[data-town=Dunmere] .silence", hours: 48.0) == [9, 4]
  expect rows(tab, "floods").filter(row => row[0] == "Dunmere").map(row => row[1..3].join(" for "))
    == ["Mon 16:00 for 4 h", "Tue 04:00 for 3 h"]
}

test "a flood that begins and ends inside a silence is scored, though the log never had it" {
  set_time_limit(2m)
  tab = start_shift(173, :twin)
  work(tab, until: 11)
  expect tab.texts(css("[role=log] p", showing: "Quarley"))
    == ["Mon 17:00 Quarley is reporting again.", "Mon 13:00 Quarley has gone silent."]
  work(tab, from: 11, until: 42)
  expect rows(tab, "floods").has(["Quarley", "Mon 13:00", "4 h", "101 cm", "Missed", "4 h"])
}

test "the debrief has a rising town on watch after its warning, and scores it so" {
  set_time_limit(2m)
  tab = start_shift(37, :single)
  work(tab)

  // Monday at 20:00 is hour 14. Bramwell then goes silent on its rise, and is warned again for
  // 7 hours, which is a reversal and a false alarm. So is Garsby, for 5 hours from hour 10.
  row = "[data-town=Bramwell] [data-who=Adviser]"
  expect band(tab, "{row} [data-level=receding]") == [22, 1]
  expect band(tab, "{row} [data-level=warning]", which: "rect:first-of-type") == [8, 6]
  expect band(tab, "{row} [data-level=warning]", which: "rect:last-of-type") == [15, 7]
  expect band(tab, "{row} [data-level=watch]", which: "rect:last-of-type") == [14, 1]
  expect tab.texts(css("[data-who=Adviser] b")) == ["12", "0", "3", "4", "0", "29"]
  expect rows(tab, "runs")[2] == ["Your choice: 3", "12", "0", "3", "4", "29"]
}

test "a reload scores nothing twice, and trying again starts clean" {
  set_time_limit(2m)
  tab = finish_mixed_shift()
  before = tab.screen()
  tab.reload()
  expect tab.screen() == before
  tab.click("Try it again")
  expect tab.is_visible("Hour 1 of 30") and towns_at(tab, "normal").size == 6
}

test "the tables list each flood and each false alarm once" {
  set_time_limit(2m)
  tab = finish_mixed_shift()
  expect tab.texts(css("#floods td")) == [
    "Selwyn", "Mon 14:00", "4 h", "18 cm", "3 h", "4 h",
    "Quarley", "Mon 16:00", "2 h", "2 cm", "Missed", "5 h",
    "Yarnton", "Mon 19:00", "4 h", "29 cm", "Missed", "7 h",
  ]
  expect tab.texts(css("#alarms td")) == [
    "Lynmoor", "You", "Mon 11:00", "4 h", "86 cm under",
    "Bramwell", "Adviser", "Mon 14:00", "6 h", "52 cm under",
  ]

  // Each reading more keeps each of the adviser's four warnings up for another hour.
  runs = rows(tab, "runs")
  expect runs[2] == ["Your choice: 3", "16", "0", "0", "1", "12"]
  expect runs[3] == ["4", "16", "0", "0", "1", "16"]
}

test "false alarms sort by their figures, and a sorted row still opens its own hour and town" {
  set_time_limit(2m)
  tab = start_shift(1, :twin)
  work(tab, until: 42, calls: [
    (2, "Penny", "Warning"),
    (3, "Penny", "Normal"),
    (19, "Penny", "Warning"),
    (31, "Penny", "Normal"),
  ])
  expect rows(tab, "alarms").map(row => row[2])
    == ["Mon 08:00", "Mon 13:00", "Tue 00:00", "Tue 00:00", "Tue 01:00"]
  tab.click("Closest the water came")
  alarms = rows(tab, "alarms")
  expect alarms.map(row => row[4]) == [4, 29, 55, 81, 189].map(room => "{room} cm under")
  expect alarms[0][1] == "Adviser"
  tab.click(css("#alarms tbody tr:first-of-type .row-link"))
  expect clock(tab) == "Tue 00:00" and selected(tab) == "Selwyn"
}

test "a flood that the adviser warned of too late is missed in every table" {
  set_time_limit(2m)
  tab = start_shift(2, :single)
  work(tab)
  expect rows(tab, "floods").count(row => row[5] == "Missed") == 1
  expect tab.texts(css("[data-who=Adviser] b")) == ["8", "1", "0", "0", "0", "9"]
  expect tab.texts(css("#runs b")) == ["Your choice: 3", "8", "1", "0", "0", "9"]
}

// The trainee's notice and the adviser's, from each row of "Every flood".
fn notices(tab: BrowserTab) -> List<(Text, Text)> {
  rows(tab, "floods").map(row => (row[4], row[5]))
}

test "walking away from every flood doesn't outdo the adviser" {
  set_time_limit(2m)
  tab = start_shift(2, :single)
  work(tab, calls: [
    (6, "Quarley", "Warning"),
    (7, "Quarley", "Normal"),
    (9, "Rushden", "Warning"),
    (10, "Rushden", "Normal"),
    (14, "Fenwick", "Warning"),
    (15, "Fenwick", "Normal"),
  ])
  expect tab.texts(css("[data-who=You] b"))[..2] == ["3", "0"]
  expect tab.texts(css("[data-who=Adviser] b"))[..2] == ["8", "1"]
  expect tab.texts(css("h1")) == ["You troubled the towns less, but the adviser kept them safer."]
  expect tab.texts(css(".summary")) == [
    "You warned of 3 of 3 floods, gave 3 hours of notice in all, and raised 0 false alarms. You abandoned 3 floods.",
  ]
  expect notices(tab) == [
    ("1 h, abandoned Mon 13:00", "4 h"),
    ("1 h, abandoned Mon 16:00", "Missed"),
    ("1 h, abandoned Mon 21:00", "4 h"),
  ]
}

test "one abandoned flood ties with one that's missed, and then notice decides" {
  set_time_limit(2m)
  tab = start_shift(2, :single)
  work(tab, calls: [
    (3, "Quarley", "Warning"),
    (6, "Rushden", "Warning"),
    (9, "Quarley", "Normal"),
    (11, "Fenwick", "Warning"),
    (13, "Rushden", "Normal"),
    (16, "Fenwick", "Normal"),
  ])
  expect tab.texts(css(":is([data-measure=notice], [data-measure=unwarned]) [data-who=You] b"))
    == ["12", "1"]
  expect tab.texts(css("h1")) == ["You outdid the adviser."]
  expect tab.has_text(css(".summary"), "You abandoned 1 flood.")
  expect notices(tab).map(pair => pair.0) == ["4 h", "4 h", "4 h, abandoned Mon 22:00"]
  for width in [1280, 800, 360] {
    tab.resize(width, 800)
    expect not tab.overflows_horizontally(css("#floods td", showing: "abandoned"))
  }
}
