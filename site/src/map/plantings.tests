import test_tabs { BrowserTab, css }
import ../driving { cells_drawn, open_with, stroke }
import ../rules/samples { two_seasons }

with test_tabs

// Each number on the map, after the name of its cell.
fn numbers(tab: BrowserTab) -> List<Text> {
  if tab.count(css(".season-numbers")) == 0 { return [] }
  path = tab.attribute(css(".season-numbers"), "d") else ""
  all_cells.flat_map(cell => {
    drawn = seasons.all_seasons.filter(season => path.contains(numeral(cell, season)))
    drawn.map(season => "{grid.name_of(cell)}:{season}")
  })
}

test "a cell is staked out until its season, and has trees from then on" {
  tab = open_with(two_seasons())
  for (year, waiting, growing) in [(0, "K13", "J12"), (2, "K13", "J12"), (3, "", "J12 K13")] {
    tab.type("Year", "{year}")
    expect cells_drawn(tab, ".mix-0 .waiting") == waiting
    expect cells_drawn(tab, ".mix-0 .planted") == growing
  }
}

test "each planted cell can show its season as a number, in any year" {
  tab = open_with(two_seasons())
  expect numbers(tab) == []
  tab.click("Show seasons")
  tab.type("Year", "1")
  expect numbers(tab) == ["J12:0", "K13:3"]
  tab.click("Show seasons")
  expect numbers(tab) == []
}

test "moving and spreading show the seasons that they change" {
  tab = open_with(two_seasons())
  for button in ["Move", "Season 4"] { tab.click(button) }
  stroke(tab, "K13")
  expect numbers(tab) == ["J12:0", "K13:4"]
  for button in ["Show seasons", "Spread over the seasons"] { tab.click(button) }
  expect numbers(tab) == ["J12:0", "K13:0"]
}

test "the key has villages, and cells that are still to be planted" {
  entries = open_with(two_seasons()).texts(css(".legend li"))
  expect entries.has("Village") and entries.has("Still to be planted")
}
