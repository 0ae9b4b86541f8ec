import random
import test_tabs { BrowserTab, css, open_tab, wait }
import ./visits { county, open_county, paste_in }

with test_tabs

fn choose_on_map(tab: BrowserTab, names: [Str]) {
  for name in names { tab.click(css(".district[data-name='{name}']")) }
}

fn rows(tab: BrowserTab) -> List<Text> {
  tab.texts(css("tbody td:not(:first-child)")).chunks(4).map(cells => cells.join(" "))
}

test "districts chosen on the map are merged, and can be split again" {
  tab = open_county()
  tab.click("Merge")
  choose_on_map(tab, ["West", "South", "West"])
  expect tab.is_disabled("Choose two or more")
  choose_on_map(tab, ["North"])
  tab.click("Merge 2 districts")
  wait(1s)
  expect tab.texts(css(".name")) == ["West", "South + North", "Town"]
  expect rows(tab) == ["West 7 11 100.0%", "South + North 11 9 100.0%", "Town 4 4 100.0%"]
  expect tab.texts(css(".merges small")) == ["South, North"]

  tab.click("Split South + North")
  wait(1s)
  expect tab.texts(css(".name")) == ["West", "South", "North", "Town"]
  expect tab.count(css(".district.chosen")) == 0
}

test "the table follows the slider" {
  tab = open_county()
  tab.click("Merge")
  tab.type("How far borders may move", "50")
  expect rows(tab) == ["West 7 10 99.7%", "South 5 5 100.0%", "North 6 5 100.5%", "Town 4 4 100.0%"]
}

test "a name that would swallow a third district is refused, and can be corrected" {
  tab = open_county()
  tab.click("Merge")
  choose_on_map(tab, ["South"])
  tab.click(css(".locator"))
  tab.type("New name", " West ")
  tab.click("Merge 2 districts")
  wait(1s)
  expect tab.has_text(css(".alert"), "The name “West” belongs to another district.")
  expect tab.count(css(".district")) == 4 and tab.count(css(".district.chosen")) == 2

  tab.type("New name", "South")
  tab.click("Merge 2 districts")
  wait(1s)
  expect tab.texts(css(".name")) == ["West", "South", "North"] and tab.value("New name") == ""
}

test "a merge from the table outlasts a new snap, but not a new paste" {
  tab = open_county()
  tab.click("Merge")
  tab.click(css("thead input"))
  tab.click("Merge 4 districts")
  tab.click("Snap")
  tab.type("Snap distance", "7")
  wait(1s)
  expect tab.texts(css(".name")) == ["West + 3 more"]
  tab.click("Paste")
  tab.click("Read outlines")
  tab.click("Replace the map")
  wait(1s)
  expect tab.count(css(".district")) == 4
}

fn is_marked(tab: BrowserTab, name: Str) -> Bool {
  tab.count(css(".district.chosen[data-name='{name}']")) == 1
}

test "districts that a search hides stay chosen, and are merged" {
  set_time_limit(120s)
  tab = open_tab("/")
  wait(1s)
  tab.click("Merge")
  choose_on_map(tab, ["Oxbow"])
  tab.type("Find a district", "Fenwick")
  wait(1s)
  tab.click("Select Fenwick")
  expect is_marked(tab, "Oxbow") and tab.is_visible("Merge 2 districts")

  tab.type("Find a district", "zzz")
  wait(1s)
  expect tab.count(css("tbody input")) == 0
  tab.click("Merge 2 districts")
  wait(1s)
  expect tab.count(css(".district")) == 14 and tab.texts(css(".name")).has("Oxbow + Fenwick")
  expect tab.count(css(".district.chosen")) == 0 and tab.is_disabled("Choose two or more")
}

test "a new paste clears the choice, even if it has the same names" {
  tab = open_county()
  tab.click("Merge")
  choose_on_map(tab, ["West", "South"])
  paste_in(tab, county)
  tab.click("Merge")
  expect tab.count(css(".district.chosen")) == 0 and tab.is_disabled("Choose two or more")
}

test "with Shift held, a tick takes in the rows back to the last one" {
  tab = open_county()
  tab.click("Merge")
  tab.click("Select South")
  tab.key_down("shift")
  tab.click("Select Town")
  tab.key_up("shift")
  expect tab.is_visible("Merge 3 districts") and not is_marked(tab, "West")
}

test "the chosen districts are those that were picked, whatever is searched for" {
  set_time_limit(120s)
  names = ["West", "South", "North", "Town"]
  tab = open_county()
  tab.click("Merge")
  var dice = random.new(u64(each(0..8))), shown = names.list(), picked = List<Str>()
  for _ in 0..12 {
    name = names[dice.below(4)]
    match dice.below(5) {
      0 | 1 => {
        search = ["", "th", "w", "north", "zzz"][dice.below(5)]
        tab.type("Find a district", search)
        shown = names.filter(it => it.lower_ascii().contains(search))
      }
      2 if not shown.is_empty() => {
        tab.click("Select all rows shown")
        others = picked.filter(it => not shown.has(it))
        picked = if shown.all(it => picked.has(it)) { others } else { others + shown }
      }
      else => {
        if shown.has(name) and dice.below(2) == 0 {
          tab.click("Select {name}")
        } else {
          tab.click(if name == "Town" { css(".locator") } else { css("[data-name='{name}']") })
        }

        picked = if picked.has(name) { picked.filter(it => it != name) } else { picked + [name] }
      }
    }

    wait(1s)  // Two clicks on the map with no pause between them would zoom it.
    expect names.filter(it => is_marked(tab, it)) == names.filter(it => picked.has(it))
    expect shown.all(it => tab.is_checked("Select {it}") == picked.has(it))
    button: Text = if picked.size < 2 {
      "Choose two or more"
    } else {
      "Merge {picked.size} districts"
    }

    expect tab.texts(css(".merge button")) == [button]
  }
}
