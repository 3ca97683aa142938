// These read back what the board shows of river 1 in one storm, whose real levels are below. A ? is
// a silent gauge.
//
//   Hour   Grey Scar  Raven Gill  Hart Moss  Lark Moor  Selwyn  Penny  Quarley  Lynmoor  Yarnton  Bramwell
//   line      260        250         210        250      280     300     310      300      320      370
//   10:00      95        237          60        130      132     126     128      116      164      166
//   11:00     117        263         110?       193      187     134     144      118      167      167
//   12:00     138        245         186?       240      245     138     173      120      175      176
//   13:00     153        205         244?       255      277     143     224      133      188      195
//   14:00     159        165         263        244      291     154     273      166      208      215
import test_tabs { css }
import ./helpers { card, lane, marker, pass_hours, start_shift }

with test_tabs

test "the map gives each reading, and never the level behind a silent gauge" {
  tab = start_shift()
  pass_hours(tab, 6)
  expect tab.texts(css(".marker .reading")) == [
    "1.38 m ▲", "2.45 m ▼", "silent", "2.40 m ▲", "2.45 m ▲", "1.38 m ▲", "1.73 m ▲", "1.20 m",
    "1.75 m ▲", "1.76 m ▲",
  ]
  expect tab.count(css(".reach.silent")) == 1
  expect tab.count(css(".marker[data-station='Hart Moss'] .depth")) == 0
  expect tab.count(css(".cloud")) == 2
}

test "a card says how far its town is from the flood line" {
  tab = start_shift()
  pass_hours(tab, 8)
  expect tab.texts(css(".town-card .standing")) == [
    "Flooded by 11 cm", "146 cm to go", "37 cm to go", "134 cm to go", "112 cm to go",
    "155 cm to go",
  ]
  expect tab.texts(css(".town-card .trend"))
    == ["▲ 14 cm", "▲ 11 cm", "▲ 49 cm", "▲ 33 cm", "▲ 20 cm", "▲ 20 cm"]
  expect tab.count(css(".ripple")) == 1 and tab.count(css("[data-station=Selwyn] .ripple")) == 1
}

test "a town on the map takes the color of its level" {
  tab = start_shift()
  tab.drag(card("Quarley"), lane("watch"))
  expect tab.attribute(marker("Quarley"), "data-level") == "watch"
  expect tab.attribute(marker("Penny"), "data-level") == "normal"
}
