// No control drops the merges, unless they're split or the reporter agrees.
import test_tabs { BrowserTab, css, open_tab, wait }
import ../views/visits { open_county, paste_in }

with test_tabs

const nord = "Nord\n10,5;59,3\n11,5;59,3\n11,5;60,3\n10,5;60,3"

fn names_in(tab: BrowserTab) -> List<Text> { tab.texts(css(".map .name")) }
fn question_in(tab: BrowserTab) -> Text { tab.texts(css("dialog")).join("") }

fn merge_in(tab: BrowserTab, names: [Str]) {
  tab.click("Merge")
  for name in names { tab.click("Select {name}") }
  tab.click("Merge {names.size} districts")
  wait(1s)
  tab.click("Paste")
}

fn press(tab: BrowserTab, button: Str) {
  tab.click(button)
  wait(1s)
}

test "a paste asks before it drops a merge, and the sample before it replaces a map of my own" {
  set_time_limit(120s)
  tab = open_tab("/")
  wait(1s)
  merge_in(tab, ["Oxbow", "Fenwick"])
  tab.type("Outlines", nord)
  press(tab, "Read outlines")
  expect question_in(tab).contains("1 merge would go.") and not tab.is_visible("Cancel")
  press(tab, "Keep my work")
  expect tab.count(css(".district")) == 14 and tab.value("Outlines") == nord

  press(tab, "Read outlines")
  press(tab, "Replace the map")
  expect names_in(tab) == ["Nord"]

  press(tab, "Use the sample")
  expect question_in(tab).contains("Your own map") and not question_in(tab).contains("merge")
  press(tab, "Keep my work")
  expect names_in(tab) == ["Nord"]

  paste_in(tab, "Other: 0,0 9,0 0,9")
  expect question_in(tab) == "" and names_in(tab) == ["Other"]
}

// Squares in a row, with a `name` and a `code` each.
fn squares(count: Size) -> Text {
  features: List<Text> = List.filled_by(count, at => {
    ring = "[[{at},0],[{at + 1},0],[{at + 1},1],[{at},1]]"
    `{"properties":{"name":"`
      + "ABCD"[at..at + 1]
      + `","code":"`
      + "xyzw"[at..at + 1]
      + `"},`
      + `"geometry":{"type":"Polygon","coordinates":[`
      + ring
      + "]}}"
  })

  `{"type":"FeatureCollection","features":[` + features.join(",") + "]}"
}

test "another naming property asks first, and Escape puts the old one back" {
  tab = open_county()
  paste_in(tab, squares(3))
  merge_in(tab, ["A", "B"])
  tab.type("Name districts by", "code")
  wait(1s)
  expect question_in(tab).contains("1 merge would go.")
  tab.press("escape")
  wait(1s)
  expect names_in(tab) == ["A + B", "C"] and tab.value("Name districts by") == "name"

  tab.type("Name districts by", "code")
  wait(1s)
  press(tab, "Rename them")
  expect names_in(tab) == ["x", "y", "z"] and tab.value("Name districts by") == "code"
}
