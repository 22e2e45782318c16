// The panels that tell of the whole river: the seasons, the census and the list of shoals.
import test_tabs { BrowserTab, becomes_true, css, wait }
import ../life/species { Species }
import ./viewer { born_in, gauges, messages, open_river, season_line }

with test_tabs

// ## The seasons

test "the season's clock runs down and the gauges fill, except in a pause" {
  set_time_limit(5m)
  tab = open_river(is_drawn: false)
  tab.click("Pause")
  for _ in 0..2 {
    expect season_line(tab) == "High water: the black river is rich for 3:00."
    expect gauges(tab) == [some("6000"), some("6000")]
    wait(2s)
  }

  tab.click("Pause")
  wait(5s)
  expect season_line(tab) == "High water: the black river is rich for 2:55."
  expect gauges(tab) == [some("12000"), some("6600")]
  expect tab.texts(css(".season span")) == ["Black pasture", "Brown pasture"]
  expect tab.texts(css(".season b")) == ["12,000", "6,600"]
}

fn season_reports(tab: BrowserTab) -> List<Text> {
  messages(tab).filter(message => message.contains(" is over."))
}

test "a season's end gets one message, even in a hurry, and then the other river is rich" {
  set_time_limit(40m)
  tab = open_river(is_drawn: false)
  tab.click("Hurry")
  wait(59s)
  expect season_reports(tab) == [] and season_line(tab).starts_with("High water: ")
  expect becomes_true(2s, () => season_line(tab) == "Low water: the brown river is rich for 3:00.")
  wait(1s)
  expect season_reports(tab) is [report]
    and report.starts_with("High water is over. ")
    and report.ends_with(" of 224 fish came through well fed.")
  wait(5s)
  expect season_reports(tab) == []
}

// ## The shoals

test "the list has the eight shoals, and begins folded in a small window" {
  set_time_limit(5m)
  (width, height, is_small) = each((1280, 720, false), (390, 844, true), (844, 330, true))
  tab = open_river(width: width, height: height, is_drawn: false)
  expect tab.is_visible("pacus") == not is_small
  if is_small { tab.click("Shoals") }
  expect tab.texts(css(".shoals td"))
    == Species.all.flat_map(species => { [Text(species.title), born_in(species), "0 hungry"] })

  tab.click("Shoals")
  expect not tab.is_visible("pacus")
}

test "a press anywhere on a row follows a fish of that shoal, and doesn't use or change the tool" {
  set_time_limit(5m)
  tab = open_river(width: 1280, height: 720, is_drawn: false)
  tab.click("Pause")

  // The list lies over the river, which would be full of fruit after twenty handfuls.
  for _ in 0..21 {
    tab.point_at(css(".shoals tbody tr:nth-child(2)"), 200.0, 12.0)
    tab.pointer_down()
    tab.pointer_up()
  }

  expect tab.texts(css(".fish-card h2")) == ["A pacu, at home in brown water"]
  expect messages(tab) == []

  // Only some fish have paid for their first beat, and the first tetra isn't among them.
  for (name, key, title) in [
    ("tetras", "enter", "A tetra"),
    ("hatchetfish", "space", "A hatchetfish"),
  ] {
    tab.press_in(name, key)
    expect tab.texts(css(".energy span")) == ["1097"]
    expect tab.texts(css(".fish-card h2")) == ["{title}, at home in black water"]
  }

  expect tab.attribute("Fruit", "aria-pressed") == "true"
}

fn shoal_row(tab: BrowserTab, species: Species) -> List<Text> {
  tab.texts(css(".shoals tbody tr:nth-child({Int(species) + 1}) td"))
}

test "the census follows the fish, and a shoal that changes sides is announced once" {
  set_time_limit(15m)
  tab = open_river(is_drawn: false)
  expect tab.texts(css(".census li")) == ["112 black", "0 mixed", "112 brown"]

  tab.click("Hurry")
  expect becomes_true(2m, () => tab.count(css(".toast")) > 0)
  expect Species.all.any(species => {
    destination = if born_in(species) == "black" { "brown" } else { "black" }
    tab.is_visible("The {species.title} have crossed to the {destination} river.")
  })

  // The list agrees with the message.
  tab.click("Shoals")
  for species in Species.all {
    has_crossed = messages(tab).any(message => message.starts_with("The {species.title} "))
    expect (shoal_row(tab, species)[1] != born_in(species)) == has_crossed
  }

  counts = tab.texts(css(".census b")).filter_map(count => count.to_int())
  expect counts.sum() == 224 and counts != [112, 0, 112]

  // The message comes once, and not again as the rest of the shoal follows in the next minute.
  first = messages(tab)[0]
  expect messages(tab).count(message => message == first) == 1
  wait(6s)
  expect not becomes_true(14s, () => tab.is_visible(first))
}
