import test_tabs { css, open_tab, wait }
import ./test_support/precincts { six_precincts }
import ./test_support/visits { choose_five, export_of, merge_by, open_county, open_map, paste_in }

with test_tabs

test "the sample keeps all its districts from one end of the slider to the other" {
  set_time_limit(120s)
  tab = open_tab("/")
  wait(1s)
  for position in ["0", "66"] {
    tab.type("How far borders may move", position)
    expect tab.count(css(".district")) == 15 and tab.count(css("#upsets, #covered")) == 0
    expect tab.texts(css(".name.tiny")) == ["Old Mint", "St. Agnes"]
  }
}

test "the README's example gives the export that it shows" {
  tab = open_map("""
    West: 0,0 180,0 190.2,50 200,100 180,200 0,200
    East: 180,0 360,0 360,200 180.05,200 200,100 190.2,50
    """)
  expect tab.texts(css("#read")) == ["2 districts, 12 points"]
  expect tab.texts(css("#allowance, #points dd")) == ["0.5 px", "10", "from 12"]
  expect export_of(tab, "Lists").lines() == [
    "West:",
    "# label 100,100",
    "180,200 0,200 0,0 180,0 200,100 180,200",
    "East:",
    "# label 278.438,82.813",
    "180,200 200,100 180,0 360,0 360,200 180,200",
  ]
}

test "a reload keeps the paste, the snap, the merges, the slider and the format" {
  set_time_limit(120s)
  tab = open_county()
  tab.click("Snap")
  tab.type("Snap distance", "7")
  wait(1s)
  tab.click("Merge")
  for name in ["South", "North"] { tab.click(css("[data-name='{name}']")) }
  tab.click("Merge 2 districts")
  wait(1s)
  tab.type("How far borders may move", "50")
  tab.click("Export")
  tab.click("SVG")

  tab.reload()
  wait(1s)
  expect tab.texts(css(".name")) == ["West", "South + North", "Town"]
  expect tab.texts(css("#allowance, #size dt")) == ["3.2 px", "SVG"]
  tab.click("Snap")
  expect tab.value("Snap distance") == "7"
}

test "a map that can't be saved says so, and an older one doesn't take its place" {
  set_time_limit(120s)
  tab = open_county()
  tab.set_storage_full(true)
  paste_in(tab, "Only: 0,0 10,0 0,10")
  expect tab.is_visible("There's no room to save this map, so a reload will lose it.")
  tab.reload()
  wait(1s)
  expect tab.texts(css(".source")) == ["Heron County, a made-up sample"]
}

test "a reload keeps outlines that haven't been read yet" {
  set_time_limit(120s)
  tab = open_county()
  tab.type("Outlines", "Half done: 0,0 10,0")
  tab.reload()
  wait(1s)
  tab.click("Paste")
  expect tab.value("Outlines") == "Half done: 0,0 10,0"
}

test "a merge that can't be saved says so, once" {
  tab = open_county()
  tab.set_storage_full(true)
  tab.click("Merge")
  tab.click(css("thead input"))
  tab.click("Merge 4 districts")
  wait(1s)
  tab.type("How far borders may move", "50")
  warning = "There's no room to save your changes, so a reload will lose them."
  expect tab.screen().split_text(warning).list().size == 2
}

test "every stage fits a phone" {
  tab = open_county()
  tab.resize(360, 740)
  for stage in desk.Stage.all {
    tab.click(stage.label)
    expect not tab.overflows_horizontally(css("html"))
      and not tab.overflows_horizontally(css(".panel"))
  }
}

test "random use doesn't break it" {
  set_time_limit(120s)
  open_county().run_random_steps(60)
}

test "nor does random use of a map that's merged by a property" {
  set_time_limit(240s)
  tab = open_map(six_precincts())
  choose_five(tab)
  merge_by(tab, "ward")
  tab.run_random_steps(60)
}
