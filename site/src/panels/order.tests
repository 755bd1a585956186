import test_tabs { css, open_tab }
import ../driving { left, open_empty, open_with, stored_plan }
import ../rules/samples {
  at, church_forest, empty_plan, highland, plan_with, quick_pioneers, two_seasons, valley_shade,
}

with test_tabs

test "the order lists each species that's planted, and downloads as it's shown" {
  var plan = plan_with(quick_pioneers, "K6 K7")
  plan.plant(at("I5"), valley_shade, 0)
  tab = open_with(plan)

  // 600 / 0.75 is 800, 1,400 / 0.85 is 1,647.06, and 1,000 / 0.9 is 1,111.1.
  expect tab.texts(css(".order tbody td")) == [
    "Season 0 order", "3,000", "", "3,560",
    "Wanza Cordia africana", "600", "25%", "800",
    "Girar Vachellia abyssinica", "1,400", "15%", "1,648",
    "Bisana Croton macrostachyus", "1,000", "10%", "1,112",
  ]
  expect tab.is_visible("3,560 seedlings in all, for 3,000 trees")
  expect tab.is_visible("3,560 to order")
    and left(tab)[0] == "56,440"
    and tab.is_visible("3 ha planted")
  expect tab.attribute(css("tr:first-child progress"), "value") == "3560"
    and tab.attribute(css("tr:first-child progress"), "max") == "60000"
  tab.click("Download CSV")
  expect tab.downloads()[0]
    .text()
    .lines()[0]
    .ends_with("Season,Species,Latin name,Trees wanted,Expected loss (%),Seedlings to order")
  expect tab.downloads()[0].text().lines()[1..] == [
    "0,Wanza,Cordia africana,600,25,800",
    "0,Girar,Vachellia abyssinica,1400,15,1648",
    "0,Bisana,Croton macrostachyus,1000,10,1112",
    "0,Total,,3000,,3560",
    "Total,Wanza,Cordia africana,600,25,800",
    "Total,Girar,Vachellia abyssinica,1400,15,1648",
    "Total,Bisana,Croton macrostachyus,1000,10,1112",
    "Total,Total,,3000,,3560",
  ]
}

test "each season has its own lines, and the totals are their sums" {
  tab = open_with(two_seasons())

  // Rounded once for both cells, there would be 471 Girar and 445 Bisana.
  expect tab.texts(css(".order tbody td:first-child, .order tbody td:last-child")) == [
    "Season 0 order", "1,259",
    "Wanza Cordia africana", "800", "Girar Vachellia abyssinica", "236",
    "Bisana Croton macrostachyus", "223",
    "Season 3 order", "1,259",
    "Wanza Cordia africana", "800", "Girar Vachellia abyssinica", "236",
    "Bisana Croton macrostachyus", "223",
    "Total order", "2,518",
    "Wanza Cordia africana", "1,600", "Girar Vachellia abyssinica", "472",
    "Bisana Croton macrostachyus", "446",
  ]
  expect tab.is_visible("2,518 seedlings in all, for 2,000 trees")
  tab.click("Download CSV")
  expect tab.downloads()[0].text().lines()[4..] == [
    "0,Total,,1000,,1259",
    "3,Wanza,Cordia africana,600,25,800",
    "3,Girar,Vachellia abyssinica,200,15,236",
    "3,Bisana,Croton macrostachyus,200,10,223",
    "3,Total,,1000,,1259",
    "Total,Wanza,Cordia africana,1200,25,1600",
    "Total,Girar,Vachellia abyssinica,400,15,472",
    "Total,Bisana,Croton macrostachyus,400,10,446",
    "Total,Total,,2000,,2518",
  ]
}

test "the longest order is shown in full, on a laptop and on a phone" {
  var plan = empty_plan()
  for season in 0..5 {
    plan.plant(at(["J5", "J6", "J7", "K6", "K7"][season]), valley_shade, season)
    plan.plant(at("M{season + 10}"), church_forest, season)
    plan.plant(at("F{season + 26}"), highland, season)
  }

  tab = open_with(plan)
  for width in [1440, 360] {
    tab.resize(width, 700)
    expect tab.count(css(".order tbody i")) == 6 * 7
  }
}

fn planting_list(plan: Plan) -> List<Text> {
  tab = open_with(plan)
  tab.click("Planting list")
  text = tab.downloads()[0].text()
  expect text.lines()[0].ends_with("Season,Cell,Altitude (m),Mix")
  text.lines()[1..].map(line => Text(line))
}

test "the planting list has each cell's season, altitude and mix" {
  expect planting_list(two_seasons()) == ["0,J12,2070,Valley shade", "3,K13,2120,Valley shade"]
}

test "the planting list goes by season, row and column, and quotes a mix's name" {
  var plan = plan_with(quick_pioneers, "K13 K6 J12", season: 1)
  plan.plant(at("K7"), valley_shade, 0)
  var entered = plan.catalog
  entered.mixes[valley_shade].name = "Shade, low"
  plan.revise(entered)
  expect planting_list(plan) == [
    `0,K7,2200,"Shade, low"`,
    "1,J12,2070,Quick pioneers",
    "1,K6,2140,Quick pioneers",
    "1,K13,2120,Quick pioneers",
  ]
}

test "two mixes may share a name, and the files are named and have no byte-order mark" {
  set_time_limit(120s)
  tab = open_tab("/")
  for mix in ["Valley shade", "Highland"] {
    tab.click("Edit {mix}")
    tab.type("Name", "ዝግባ")
    tab.click("Save")
  }

  expect stored_plan(tab)?.catalog.mixes.map(mix => mix.name).join(", ")
    == "ዝግባ, Quick pioneers, Church forest, ዝግባ"
  for button in ["Planting list", "Download CSV", "Save a copy"] { tab.click(button) }
  downloads = tab.downloads()
  expect downloads.map(file => file.name)
    == ["planting-list.csv", "nursery-order.csv", "corridor-plan-1.json"]
  expect downloads[0].text().lines()[1] == "0,F26,2700,ዝግባ"
  for file in downloads[..2] { expect file.body.starts_with("Season") }
}

test "an empty plan has nothing to order" {
  tab = open_empty()
  expect tab.is_visible("Nothing is planted yet.") and tab.is_disabled("Download CSV")
  expect tab.is_disabled("Planting list")
}
