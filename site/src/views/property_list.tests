import test_tabs { BrowserTab, css, wait }
import ../test_support/geojson { squares }
import ../test_support/precincts { carried_in, six_precincts }
import ../test_support/visits {
  choose_five, districts_in, export_of, open_map, paste_in, press, reports_in,
}
import ./wording

with test_tabs

fn choices_in(tab: BrowserTab) -> Text {
  tab.click("Export")
  ["name", "ward", "geoid", "votes", "km2", "town"].map(key => tab.value(key)).join(" ")
}

const none_chosen = "leave_out leave_out leave_out leave_out leave_out leave_out"

test "each property starts left out, and one that's kept is in two formats and their sizes" {
  set_time_limit(120s)
  tab = open_map(six_precincts())
  expect choices_in(tab) == none_chosen
  expect tab.count(css("[value=keep]")) == 6 and tab.count(css("[value=add_up]")) == 2
  expect tab.count(css("[aria-label=votes] [value=add_up], [aria-label=km2] [value=add_up]")) == 2
  expect tab.has_text(css(".properties"), "The SVG and the lists don't.")

  before = ["SVG", "Lists"].map(format => export_of(tab, format))
  for key in ["geoid", "votes", "km2"] { tab.type(key, "Keep") }
  expect ["SVG", "Lists"].map(format => export_of(tab, format)) == before
  for format in ["GeoJSON", "TopoJSON"] {
    text = export_of(tab, format)
    expect carried_in(text)[1..3] == [`2: geoid="008" votes=80 km2=1.50`, `3: geoid="009" km2=2`]
    size = wording.file_size(text.size)
    expect tab.is_visible("Download {size}") and tab.texts(css("#size dd"))[0] == size
  }

  tab.type("geoid", "Leave out")
  tab.type("name", "Keep")
  expect districts_in(tab)[0] == `1: pasted_name="1" votes=120 km2=0.1`
  expect reports_in(tab) == [
    "name: Every district has a value. It's exported as pasted_name.",
    "votes: 1 district has no value.",
    "km2: Every district has a value.",
  ]
}

test "the choices outlast a merge, a snap, a reload and a new naming property, but not a new map" {
  set_time_limit(120s)
  tab = open_map(six_precincts())
  choose_five(tab)
  tab.click("Merge")
  for name in ["1", "2", "4"] { tab.click("Select {name}") }
  tab.type("New name", "West")
  press(tab, "Merge 3 districts")
  tab.click("Snap")
  tab.type("Snap distance", "7")
  wait(1s)
  tab.reload()
  wait(1s)
  expect districts_in(tab)[0] == "West: votes=230 km2=1.8"

  tab.click("Paste")
  tab.type("Name districts by", "geoid")
  wait(1s)
  press(tab, "Rename them")
  expect choices_in(tab) == "leave_out keep keep add_up add_up keep"
  expect districts_in(tab)[1] == `008: ward=1 geoid="008" votes=80 km2=1.50 town="Oak"`

  paste_in(tab, "Refused: 0,0 1,x")
  expect choices_in(tab) == "leave_out keep keep add_up add_up keep"
  paste_in(tab, six_precincts())
  expect choices_in(tab) == none_chosen
}

test "a hundred properties leave the download button in sight, and fit a phone" {
  set_time_limit(120s)
  members: List<Text> = List.filled_by(100, at => "\"{"long_".repeat(at % 20)}{at}\":{at}")
  tab = open_map(squares(["\{{members.join(",")}}"]))
  tab.resize(1280, 720)
  tab.click("Export")
  expect tab.count(css(".properties select")) == 100
  button = tab.bounding_box(css(".panel .primary"))
  expect 0.0 < button.y and button.y + button.height < 720.0

  tab.resize(360, 740)
  expect ["html", ".panel", ".properties ul"].all(it => not tab.overflows_horizontally(css(it)))
}

test "Export gives each count that isn't zero" {
  set_time_limit(120s)
  tab = open_map(squares([`{"name":"A","votes":1}`, `{"name":"B"}`, `{"name":"C"}`]))
  tab.click("Export")
  tab.type("votes", "Add up")
  expect reports_in(tab) == ["votes: 2 districts have no value."]

  tab.click("Merge")
  for name in ["A", "B"] { tab.click("Select {name}") }
  press(tab, "Merge 2 districts")
  tab.click("Export")
  expect reports_in(tab) == ["votes: 1 district has no value. 1 sum lacks a member."]
}

test "what's said of a sum isn't cut off on a phone" {
  set_time_limit(120s)
  tab = open_map(six_precincts())
  tab.resize(360, 740)
  tab.click("Export")
  tab.type("votes", "Add up")
  expect not tab.overflows_horizontally(css(".properties li small"))
}

test "a map with no properties has no list" {
  tab = open_map("A: 0,0 9,0 0,9")
  tab.click("Export")
  expect tab.is_visible("Copy it") and tab.count(css(".properties")) == 0
}
