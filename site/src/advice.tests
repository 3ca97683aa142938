// The adviser's level and reason, as the page gives them, beside the card and the chart that
// they're about. The rules behind them are tested in rules/.
import test_tabs { css }
import ./helpers { charted, start_shift, towns_at, work }

with test_tabs

test "the adviser counts safe readings, and stands down on the third" {
  tab = start_shift(1, :single)

  // Selwyn is at its line at 17:00, and below it from 18:00.
  work(tab, until: 11)
  expect tab.texts(css(".advice"))
    == ["Adviser: Warning The town is flooded, and the water should rise no further."]
  work(tab, from: 11, until: 13)
  expect tab.texts(css(".advice"))
    == ["Adviser: Warning Safe readings in a row: 2 of the 3 that I need to stand down."]
  tab.click("Next hour")
  expect tab.texts(css(".advice .level-tag")) == ["Adviser: Receding"]
}

test "a town whose card shows a rise is put on watch, and isn't called receding" {
  tab = start_shift(193, :single)
  tab.click("Show Holt")
  work(tab, until: 7)
  expect tab.texts(css(".advice .level-tag")) == ["Adviser: Warning"]
  tab.click("Next hour")
  expect tab.texts(css(".station h2")) == ["Holt 2.39 m ▲"]
  expect tab.texts(css("[data-town=Holt] :is(.level-tag, .trend)")) == ["Adviser: Watch", "▲ 59 cm"]
  expect tab.texts(css(".advice"))[0].starts_with("Adviser: Watch The water is still rising.")

  // The trainee may disagree.
  tab.click("Receding")
  expect towns_at(tab, "receding") == ["Holt"]
  tab.click("Next hour")
  expect tab.texts(css(".advice .level-tag")) == ["Adviser: Warning"]
}

test "a town on watch stays there while its card shows a rise, and the reason says why" {
  tab = start_shift(2, :single)
  tab.click("Show Rushden")
  work(tab, until: 7)
  expect tab.texts(css("[data-town=Rushden] :is(.level-tag, .trend)"))
    == ["Adviser: Watch", "▲ 16 cm"]
  expect tab.texts(css(".advice"))[0].starts_with("Adviser: Watch The water is still rising.")
}

test "a town that's falling is put on watch if its estimate climbs" {
  tab = start_shift(1, :twin)
  work(tab, until: 16)
  expect tab.texts(css(".station h2")) == ["Selwyn 1.82 m ▼"]
  expect tab.texts(css("[data-town=Selwyn] .trend")) == ["▼ 30 cm"]
  expect charted(tab, "path.estimate").map(point => point.1).max() == 196
  expect tab.texts(css(".advice"))[0].starts_with("Adviser: Watch The water is expected to rise.")
}

test "a flood that's seen to rise isn't said to rise no further" {
  tab = start_shift(287, :twin)
  tab.click("Show Lynmoor")
  work(tab, until: 13)
  expect tab.texts(css("[data-town=Lynmoor] .trend")) == ["▲ 12 cm"]
  expect tab.texts(css(".advice")) == [
    "Adviser: Warning The town is flooded, and the water is still rising, but should be near its crest.",
  ]
  tab.click("Next hour")
  expect tab.texts(css("[data-town=Lynmoor] .trend"))[0].starts_with("▼")
  expect tab.texts(css(".advice"))
    == ["Adviser: Warning The town is flooded, and the water should rise no further."]
}

test "a silent town is never shown as a low one" {
  tab = start_shift(212, :wild)
  work(tab, until: 11)
  tab.click("Show Dunmere")
  expect tab.texts(css("[data-town=Dunmere] :is(.standing, .trend)")) == ["Gauge silent"]
  expect tab.count(css(".town-card.silent[data-town=Dunmere]")) == 1
  expect tab.attribute(css("[data-town=Dunmere] .fill"), "style") == "width: 100%;"
  expect tab.texts(css(".advice"))
    == ["Adviser: Warning The gauge is silent, and I have to assume that the town is flooded."]

  // The estimate carries on from the last reading, three hours ago.
  expect charted(tab, "path.estimate")[0] == charted(tab, "path.heard").last()
  expect charted(tab, "path.estimate")[0].0 == -3
}

test "a town that goes silent on a rise is warned, though its chart stays under the line" {
  tab = start_shift(53, :wild)
  tab.click("Show Wexley")
  work(tab, until: 9)
  expect tab.texts(css(".advice"))[0]
    .starts_with("Adviser: Warning The gauge went silent on a rising river.")
  expect charted(tab, "path.estimate").all(point => point.1 < 280)
}

test "the adviser says when it's only waiting for a gauge further upstream" {
  tab = start_shift(2, :single)
  tab.click("Show Fenwick")
  work(tab, until: 18)
  expect tab.texts(css(".advice"))
    == ["Adviser: Warning Safe readings in a row: 2 of the 3 that I need to stand down."]
  for _ in 0..3 {
    tab.click("Next hour")
    expect tab.texts(css(".advice"))
      == ["Adviser: Warning A gauge further upstream is silent, so I can't lift the warning yet."]
  }
}
