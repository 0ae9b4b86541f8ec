import random
import test_tabs { BrowserTab, css, open_tab, wait }
import ../test_support/geojson { squares }
import ../test_support/precincts { four_in_a_row, six_precincts }
import ../test_support/readers { read_geojson }
import ../test_support/visits {
  choose_five, county, districts_in, export_of, merge_by, open_county, open_map, paste_in, press,
  reports_in,
}

with test_tabs

fn choose_on_map(tab: BrowserTab, names: [Str]) {
  for name in names { tab.click(css(".district[data-name='{name}']")) }
}

fn rows(tab: BrowserTab) -> List<Text> {
  tab.texts(css("tbody td:not(:first-child)")).chunks(4).map(cells => cells.join(" "))
}

test "districts chosen on the map are merged, and can be split again" {
  tab = open_county()
  tab.click("Merge")
  choose_on_map(tab, ["West", "South", "West"])
  expect tab.is_disabled("Choose two or more")
  choose_on_map(tab, ["North"])
  tab.click("Merge 2 districts")
  wait(1s)
  expect tab.texts(css(".name")) == ["West", "South + North", "Town"]
  expect rows(tab) == ["West 7 11 100.0%", "South + North 11 9 100.0%", "Town 4 4 100.0%"]
  expect tab.texts(css(".merges small")) == ["South, North"]

  tab.click("Split South + North")
  wait(1s)
  expect tab.texts(css(".name")) == ["West", "South", "North", "Town"]
  expect tab.count(css(".district.chosen")) == 0
}

test "the table follows the slider" {
  tab = open_county()
  tab.click("Merge")
  tab.type("How far borders may move", "50")
  expect rows(tab) == ["West 7 10 99.7%", "South 5 5 100.0%", "North 6 5 100.5%", "Town 4 4 100.0%"]
}

test "a name that would swallow a third district is refused, and can be corrected" {
  tab = open_county()
  tab.click("Merge")
  choose_on_map(tab, ["South"])
  tab.click(css(".locator"))
  tab.type("New name", " West ")
  tab.click("Merge 2 districts")
  wait(1s)
  expect tab.has_text(css(".alert"), "The name “West” belongs to another district.")
  expect tab.count(css(".district")) == 4 and tab.count(css(".district.chosen")) == 2

  tab.type("New name", "South")
  tab.click("Merge 2 districts")
  wait(1s)
  expect tab.texts(css(".name")) == ["West", "South", "North"] and tab.value("New name") == ""
}

test "a merge from the table outlasts a new snap, but not a new paste" {
  tab = open_county()
  tab.click("Merge")
  tab.click(css("thead input"))
  tab.click("Merge 4 districts")
  tab.click("Snap")
  tab.type("Snap distance", "7")
  wait(1s)
  expect tab.texts(css(".name")) == ["West + 3 more"]
  tab.click("Paste")
  tab.click("Read outlines")
  tab.click("Replace the map")
  wait(1s)
  expect tab.count(css(".district")) == 4
}

fn is_marked(tab: BrowserTab, name: Str) -> Bool {
  tab.count(css(".district.chosen[data-name='{name}']")) == 1
}

test "districts that a search hides stay chosen, and are merged" {
  set_time_limit(120s)
  tab = open_tab("/")
  wait(1s)
  tab.click("Merge")
  choose_on_map(tab, ["Oxbow"])
  tab.type("Find a district", "Fenwick")
  wait(1s)
  tab.click("Select Fenwick")
  expect is_marked(tab, "Oxbow") and tab.is_visible("Merge 2 districts")

  tab.type("Find a district", "zzz")
  wait(1s)
  expect tab.count(css("tbody input")) == 0
  tab.click("Merge 2 districts")
  wait(1s)
  expect tab.count(css(".district")) == 14 and tab.texts(css(".name")).has("Oxbow + Fenwick")
  expect tab.count(css(".district.chosen")) == 0 and tab.is_disabled("Choose two or more")
}

test "a new paste clears the choice, even if it has the same names" {
  tab = open_county()
  tab.click("Merge")
  choose_on_map(tab, ["West", "South"])
  paste_in(tab, county)
  tab.click("Merge")
  expect tab.count(css(".district.chosen")) == 0 and tab.is_disabled("Choose two or more")
}

test "with Shift held, a tick takes in the rows back to the last one" {
  tab = open_county()
  tab.click("Merge")
  tab.click("Select South")
  tab.key_down("shift")
  tab.click("Select Town")
  tab.key_up("shift")
  expect tab.is_visible("Merge 3 districts") and not is_marked(tab, "West")
}

test "the chosen districts are those that were picked, whatever is searched for" {
  set_time_limit(120s)
  names = ["West", "South", "North", "Town"]
  tab = open_county()
  tab.click("Merge")
  var dice = random.new(u64(each(0..8))), shown = names.list(), picked = List<Str>()
  for _ in 0..12 {
    name = names[dice.below(4)]
    match dice.below(5) {
      0 | 1 => {
        search = ["", "th", "w", "north", "zzz"][dice.below(5)]
        tab.type("Find a district", search)
        shown = names.filter(it => it.lower_ascii().contains(search))
      }
      2 if not shown.is_empty() => {
        tab.click("Select all rows shown")
        others = picked.filter(it => not shown.has(it))
        picked = if shown.all(it => picked.has(it)) { others } else { others + shown }
      }
      else => {
        if shown.has(name) and dice.below(2) == 0 {
          tab.click("Select {name}")
        } else {
          tab.click(if name == "Town" { css(".locator") } else { css("[data-name='{name}']") })
        }

        picked = if picked.has(name) { picked.filter(it => it != name) } else { picked + [name] }
      }
    }

    wait(1s)  // Two clicks on the map with no pause between them would zoom it.
    expect names.filter(it => is_marked(tab, it)) == names.filter(it => picked.has(it))
    expect shown.all(it => tab.is_checked("Select {it}") == picked.has(it))
    button: Text = if picked.size < 2 {
      "Choose two or more"
    } else {
      "Merge {picked.size} districts"
    }

    expect tab.texts(css(".merge button")) == [button]
  }
}

const wards: List<Text> = [
  `2: ward=2 votes=150 km2=0.3 town="Elm"`,
  "1: ward=1 votes=80 km2=3.5",
  `3: ward=3 geoid="011" votes=45 km2=4 town="Oak"`,
  `6: geoid="012" votes=5 km2=1 town=""`,
]

fn open_wards() -> BrowserTab {
  tab = open_map(six_precincts())
  choose_five(tab)
  merge_by(tab, "ward")
  tab
}

// The least and greatest corners of each piece of each exported district.
fn grounds_in(tab: BrowserTab) -> List<Text> {
  read_geojson(export_of(tab, "GeoJSON")).map(district => {
    district.pieces
      .map(rings => {
        corners = rings[0].sorted()
        (low, high) = (corners[0], corners[corners.size - 1])
        "{low.0},{low.1} to {high.0},{high.1}"
      })
      .join(" and ")
  })
}

test "Merge says what a property would leave, and changes nothing until I go ahead" {
  set_time_limit(120s)
  tab = open_map(six_precincts())
  tab.click("Merge")
  expect tab.is_disabled("Merge by it") and not tab.is_visible("Split all")
  for (key, outcome) in [
    ("ward", "4 districts would be left. 1 has no value or a blank one, and won't be merged."),
    ("town", "3 districts would be left. 1 has no value or a blank one, and won't be merged."),
    ("geoid", "6 districts would be left. Every district has a value."),
  ] {
    tab.type("Or merge by a property", key)
    expect tab.texts(css("#outcome")) == [outcome] and tab.count(css(".district")) == 6
  }

  paste_in(tab, county)
  tab.click("Merge")
  expect tab.count(css(".by-property")) == 0
}

test "precincts become wards with their data, and stay so through a reload and a snap" {
  set_time_limit(120s)
  tab = open_wards()
  expect tab.texts(css(".merges small")) == ["1, 4", "2, 3", "5"]
  for round in 0..3 {
    if round == 1 { tab.reload() }
    if round == 2 {
      tab.click("Snap")
      tab.type("Snap distance", "7")
    }

    wait(1s)
    expect districts_in(tab) == wards
    expect grounds_in(tab) == ["0,0 to 10,20", "10,0 to 30,10", "10,10 to 20,20", "20,10 to 30,20"]
    expect reports_in(tab) == [
      "ward: 1 district has no value.",
      "geoid: 2 districts have no value.",
      "votes: 1 sum lacks a member.",
      "km2: Every district has a value.",
      "town: 1 district has no value.",
    ]
  }
}

test "a ward's precincts are numbered when it's split, until their names are free" {
  set_time_limit(120s)
  tab = open_map(six_precincts())
  tab.click("Export")
  tab.type("votes", "Add up")
  merge_by(tab, "ward")
  press(tab, "Split 1")
  tab.reload()
  wait(1s)
  expect districts_in(tab)
    == ["2: votes=150", "2 (2): votes=80", "3 (2):", "3: votes=45", "6: votes=5"]

  tab.click("Merge")
  expect tab.texts(css(".merges small")) == ["1, 4", "5"]
  press(tab, "Split 3")
  expect districts_in(tab) == ["2: votes=150", "2 (2): votes=80", "3:", "5: votes=45", "6: votes=5"]
}

test "merging by another property asks first, and so does splitting them all" {
  set_time_limit(120s)
  tab = open_wards()
  merge_by(tab, "town")
  expect tab.has_text(css("dialog"), "3 merges would go.")
  press(tab, "Keep my work")
  expect districts_in(tab) == wards

  merge_by(tab, "town")
  press(tab, "Replace the merges")
  towns: List<Text> = [
    `Elm: votes=150 km2=2.3 town="Elm"`,
    `Oak: votes=125 km2=5.5 town="Oak"`,
    wards[3],
  ]
  expect districts_in(tab) == towns
  expect grounds_in(tab) == ["0,0 to 10,20 and 20,0 to 30,10", "10,0 to 20,20", "20,10 to 30,20"]

  tab.click("Merge")
  press(tab, "Split all")
  expect tab.has_text(css("dialog"), "2 merges would go.")
  tab.press("escape")
  wait(1s)
  expect districts_in(tab) == towns

  tab.click("Merge")
  press(tab, "Split all")
  press(tab, "Split them")
  expect districts_in(tab) == [
    `1: ward=2 geoid="007" votes=120 km2=0.1 town="Elm"`,
    `2: ward=1 geoid="008" votes=80 km2=1.50 town="Oak"`,
    `3: ward="1 " geoid="009" km2=2 town="Elm"`,
    `4: ward=2 geoid="010" votes=30 km2=0.2 town="Elm"`,
    `5: ward=3 geoid="011" votes=45 km2=4 town="Oak"`,
    wards[3],
  ]
}

test "merging by a property clears the choice, even if the names stay the same" {
  set_time_limit(120s)
  tab = open_map(squares([`{"a":1,"b":1}`, `{"a":1,"b":2}`, `{"a":2,"b":2}`]))
  merge_by(tab, "a")
  tab.click("Select 2")
  merge_by(tab, "b")
  press(tab, "Replace the merges")
  expect tab.texts(css(".name")) == ["1", "2"] and tab.count(css(".district.chosen")) == 0
}

test "a ward that was split can be merged by hand under its old name" {
  set_time_limit(120s)
  tab = open_map(four_in_a_row())
  merge_by(tab, "ward")
  press(tab, "Split 1")
  for name in ["3", "4"] { tab.click("Select {name}") }
  tab.type("New name", "2")
  press(tab, "Merge 2 districts")
  expect tab.has_text(css(".alert"), "The name “2” belongs to another district.")

  tab.type("New name", "1")
  press(tab, "Merge 2 districts")
  expect tab.texts(css(".name")) == ["2", "1"] and tab.count(css(".alert")) == 0

  press(tab, "Split 2")
  expect districts_in(tab) == ["1 (2):", "2:", "1:"]
  expect grounds_in(tab) == ["0,0 to 10,10", "10,0 to 20,10", "20,0 to 40,10"]
}

test "if no value is missing, Merge and Export say so, with no count of zero" {
  set_time_limit(120s)
  tab = open_map(four_in_a_row())
  tab.click("Merge")
  tab.type("Or merge by a property", "ward")
  expect tab.texts(css("#outcome")) == ["2 districts would be left. Every district has a value."]

  tab.click("Export")
  for handling in ["Keep", "Add up"] {
    tab.type("ward", handling)
    expect reports_in(tab) == ["ward: Every district has a value."]
  }
}
