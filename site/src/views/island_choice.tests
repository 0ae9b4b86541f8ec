import test_tabs { BrowserTab, css, wait }
import ../output/formats { Format }
import ../test_support/coasts { coast, landmarks_in }
import ../test_support/geojson { feature, feature_collection }
import ../test_support/visits { districts_in, export_of, merge_by, open_map, paste_in, press }

with test_tabs

const choice = "Drop islands under"

fn drop_under(tab: BrowserTab, cutoff: Cutoff) {
  tab.click("Simplify")
  tab.type(choice, cutoff.label)
  wait(1s)
}

// What's chosen, and what's said of it.
fn state_of(tab: BrowserTab) -> Text {
  tab.click("Simplify")
  "{tab.value(choice)}: {tab.texts(css("#dropped")).join("")}"
}

fn exports_of(tab: BrowserTab) -> List<Text> { Format.all.map(it => export_of(tab, it.label)) }

fn rings_in(tab: BrowserTab, path: Str) -> Int {
  (tab.attribute(css(path), "d") else panic("it has no path")).bytes.count(it => it == 'M')
}

test "each size is counted, and keeping all gives back exactly the first exports" {
  set_time_limit(120s)
  tab = open_map(coast)
  first = exports_of(tab)
  expect state_of(tab) == "keep_all: No islands were dropped."
  expect tab.texts(css(".panel option")) == [
    "Keep all",
    "1 square pixel on a phone",
    "4 square pixels on a phone",
    "16 square pixels on a phone",
    "64 square pixels on a phone",
  ]

  for (cutoff, state) in [
    (Cutoff.one, "one: 1 island was dropped."),
    (Cutoff.four, "four: 2 islands were dropped."),
    (Cutoff.sixteen, "sixteen: 4 islands were dropped."),
    (Cutoff.sixty_four, "sixty_four: 4 islands were dropped."),
  ] {
    drop_under(tab, cutoff)
    expect state_of(tab) == state
  }

  for at, text in exports_of(tab) {
    expect landmarks_in(Format.all[at], text)
      == ["West: B C lake mainland pond", "East: B D E J mainland"]
  }

  drop_under(tab, :keep_all)
  expect exports_of(tab) == first and state_of(tab) == "keep_all: No islands were dropped."
}

test "the map, the phone, the points and the size follow, in the same frame" {
  set_time_limit(120s)
  tab = open_map(coast)
  tab.type("How far borders may move", "0")
  tab.click("Export")
  frame = tab.attribute(css(".phone svg"), "viewBox")
  drawn = tab.attribute(css("[data-name=East]"), "d") else ""
  expect tab.texts(css("#points dd"))[0] == "60"

  drop_under(tab, :sixteen)
  expect tab.texts(css("#points dd"))[0] == "40"
  expect rings_in(tab, "[data-name=West]") == 5 and rings_in(tab, "[data-name=East]") == 5
  expect (tab.attribute(css("[data-name=East]"), "d") else "").split('Z')
    .all(it => drawn.contains(it))

  size = wording.file_size(export_of(tab, "TopoJSON").size)
  expect tab.is_visible("Download {size}") and tab.texts(css("#size dd"))[0] == size
  expect tab.attribute(css(".phone svg"), "viewBox") == frame
  expect rings_in(tab, ".phone path:nth-of-type(2)") == 5
}

test "a merge can make an island, and a split brings its pieces back" {
  set_time_limit(120s)
  tab = open_map(coast)
  drop_under(tab, :four)
  tab.click("Merge")
  tab.click(css("thead input"))
  press(tab, "Merge 2 districts")
  expect state_of(tab) == "four: 3 islands were dropped."
  expect landmarks_in(:geojson, export_of(tab, "GeoJSON"))
    == ["West + East: E G H J joined lagoon lake pond"]

  // A new size keeps the merge, and asks nothing.
  drop_under(tab, :sixteen)
  expect state_of(tab) == "sixteen: 5 islands were dropped." and tab.count(css(".district")) == 1

  drop_under(tab, :four)
  tab.click("Merge")
  press(tab, "Split West + East")
  expect state_of(tab) == "four: 2 islands were dropped."
  expect landmarks_in(:geojson, export_of(tab, "GeoJSON"))
    == ["West: B C lake mainland pond", "East: B D E G H J lagoon mainland"]
}

test "the choice outlasts a snap and a reload, but not a new map" {
  set_time_limit(120s)
  tab = open_map(coast)
  drop_under(tab, :sixteen)
  tab.click("Snap")
  tab.type("Snap distance", "0")
  wait(1s)
  tab.reload()
  wait(1s)
  expect state_of(tab) == "sixteen: 4 islands were dropped."

  paste_in(tab, "Refused: 0,0 1,x")
  expect state_of(tab) == "sixteen: 4 islands were dropped."
  paste_in(tab, coast)
  expect state_of(tab) == "keep_all: No islands were dropped."
}

test "a size that's chosen while a snap is being worked out loses neither" {
  set_time_limit(120s)
  tab = open_map(coast)
  tab.click("Snap")
  tab.type("Snap distance", "0")
  drop_under(tab, :four)
  expect state_of(tab) == "four: 2 islands were dropped."
  tab.click("Snap")
  expect tab.value("Snap distance") == "0"
}

// Main is 100 square pixels, and the two rocks are 1 and 9.
fn rocks() -> Text {
  feature_collection([
    feature(`{"name":"Main","code":"m","ward":1,"votes":100}`, "[0,0],[10,0],[10,10],[0,10]"),
    feature(`{"name":"Rock","code":"r","ward":2,"votes":20}`, "[359,0],[360,0],[360,1],[359,1]"),
    feature(`{"name":"Skerry","code":"s","ward":2,"votes":3}`, "[90,0],[93,0],[93,3],[90,3]"),
  ])
}

test "a district that's all specks stays, and a member that's dropped still counts in a sum" {
  set_time_limit(120s)
  tab = open_map(rocks())
  tab.click("Export")
  tab.type("votes", "Add up")
  drop_under(tab, :sixteen)
  expect state_of(tab)
    == "sixteen: No islands were dropped. Rock and Skerry keep their largest islands, or they would vanish."

  tab.click("Paste")
  tab.type("Name districts by", "code")
  wait(1s)
  expect districts_in(tab) == ["m: votes=100", "r: votes=20", "s: votes=3"]

  merge_by(tab, "ward")
  expect tab.texts(css("tbody td:last-child")) == ["100.0%", "90.0%"]
  expect state_of(tab)
    == "sixteen: 1 island was dropped. 2 keeps its largest island, or it would vanish."
  expect districts_in(tab) == ["1: votes=100", "2: votes=23"]
}
