// No control drops the merges, unless they're split or the reporter agrees.
import json
import test_tabs { BrowserTab, css, open_tab, wait }
import ../test_support/geojson { feature, feature_collection, squares }
import ../test_support/visits { open_map, paste_in, press }

with test_tabs

const nord = "Nord\n10,5;59,3\n11,5;59,3\n11,5;60,3\n10,5;60,3"

fn names_in(tab: BrowserTab) -> List<Text> { tab.texts(css(".map .name")) }
fn question_in(tab: BrowserTab) -> Text { tab.texts(css("dialog")).join("") }

fn merge_in(tab: BrowserTab, names: [Str]) {
  tab.click("Merge")
  for name in names { tab.click("Select {name}") }
  tab.click("Merge {names.size} districts")
  wait(1s)
  tab.click("Paste")
}

test "a paste asks before it drops a merge, and the sample before it replaces a map of my own" {
  set_time_limit(120s)
  tab = open_tab("/")
  wait(1s)
  merge_in(tab, ["Oxbow", "Fenwick"])
  tab.type("Outlines", nord)
  press(tab, "Read outlines")
  expect question_in(tab).contains("1 merge would go.") and not tab.is_visible("Cancel")
  press(tab, "Keep my work")
  expect tab.count(css(".district")) == 14 and tab.value("Outlines") == nord

  press(tab, "Read outlines")
  press(tab, "Replace the map")
  expect names_in(tab) == ["Nord"]

  press(tab, "Use the sample")
  expect question_in(tab).contains("Your own map") and not question_in(tab).contains("merge")
  press(tab, "Keep my work")
  expect names_in(tab) == ["Nord"]

  paste_in(tab, "Other: 0,0 9,0 0,9")
  expect question_in(tab) == "" and names_in(tab) == ["Other"]
}

// Squares in a row, with a `name` and a `code` each.
fn coded_squares(count: Size) -> Text {
  properties = List.filled_by(count, at => {
    json.fill(`{"name":?,"code":?}`, "ABCD"[at..at + 1], "xyzw"[at..at + 1])
  })

  squares(properties, across: count)
}

fn open_squares(count: Size) -> BrowserTab { open_map(coded_squares(count)) }

test "another naming property asks first, and Escape puts the old one back" {
  set_time_limit(120s)
  tab = open_squares(3)
  merge_in(tab, ["A", "B"])
  tab.type("Name districts by", "code")
  wait(1s)
  expect question_in(tab).contains("1 merge would go.")
  tab.press("escape")
  wait(1s)
  expect names_in(tab) == ["A + B", "C"] and tab.value("Name districts by") == "name"

  tab.type("Name districts by", "code")
  wait(1s)
  press(tab, "Rename them")
  expect names_in(tab) == ["x", "y", "z"] and tab.value("Name districts by") == "code"
}

table Control  | agreement: Str? {
  read_paste   | "Replace the map"
  open_file    | "Replace the map"
  drop_file    | "Replace the map"
  use_sample   | "Replace the map"
  name_by_code | "Rename them"
  turn_axes    | none
  snap_farther | none
  reload       | none
}

fn Control.work(self, tab: BrowserTab) {
  match self {
    :read_paste => tab.click("Read outlines")
    :open_file => tab.type(css("input[type=file]"), "nord.txt")
    :drop_file => tab.drop_files(css(".drop-zone"), ["nord.txt"])
    :use_sample => tab.click("Use the sample")
    :name_by_code => tab.type("Name districts by", "code")
    :turn_axes => tab.type("The numbers are", "Latitude, longitude")
    :snap_farther => {
      tab.click("Snap")
      tab.type("Snap distance", "7")
    }
    :reload => tab.reload()
  }

  wait(1s)
}

// The page and its fields, and what a reload would bring back.
fn everything_in(tab: BrowserTab) -> List<Text> {
  fields = ["Outlines", "The numbers are", "Name districts by"].map(label => tab.value(label))
  [tab.screen(), tab.stored(:session, "settings") else ""].list() + fields
}

test "every control either keeps the merges, or asks and changes nothing until I agree" {
  set_time_limit(120s)
  control = each(Control.all)
  tab = open_squares(4)
  tab.add_file("nord.txt", "text/plain", nord.bytes)
  merge_in(tab, ["A", "B"])
  merge_in(tab, ["C", "D"])
  tab.type("Outlines", nord)
  before = everything_in(tab)
  control.work(tab)
  agreement = control.agreement else {
    expect question_in(tab) == "" and names_in(tab) == ["A + B", "C + D"]
    return
  }

  for is_by_escape in [false, true] {
    expect question_in(tab).contains("2 merges would go.")
    if is_by_escape { tab.press("escape") } else { tab.click("Keep my work") }
    wait(1s)
    expect everything_in(tab) == before
    control.work(tab)
  }

  press(tab, agreement)
  expect question_in(tab) == "" and not names_in(tab).any(name => name.has('+'))
}

test "with no merges, only the sample asks" {
  set_time_limit(120s)
  tab = open_squares(4)
  tab.add_file("nord.txt", "text/plain", nord.bytes)
  for control in [Control.name_by_code, :read_paste, :open_file, :drop_file, :use_sample] {
    paste_in(tab, coded_squares(2))
    control.work(tab)
    expect question_in(tab).is_empty() == (control is not :use_sample)
  }

  press(tab, "Replace the map")
  press(tab, "Use the sample")
  expect question_in(tab) == "" and tab.count(css(".district")) == 15
}

test "a merge that's still being worked out is asked about too" {
  set_time_limit(120s)
  tab = open_squares(4)
  tab.click("Merge")
  tab.click(css("thead input"))
  tab.click("Merge 4 districts")
  tab.click("Paste")
  expect tab.count(css(".district")) == 4
  press(tab, "Read outlines")
  expect question_in(tab).contains("1 merge would go.")
}

test "so are the merges of a map whose reload was canceled" {
  set_time_limit(120s)
  tab = open_squares(4)
  merge_in(tab, ["A", "B"])
  tab.reload()
  tab.click("Cancel")
  paste_in(tab, nord)
  expect question_in(tab).contains("1 merge would go.")
}

test "a paste that's refused leaves the merges, and declining another leaves its reason" {
  set_time_limit(120s)
  tab = open_squares(3)
  merge_in(tab, ["A", "B"])
  paste_in(tab, "A\n0,0 1,x")
  press(tab, "Replace the map")
  expect names_in(tab) == ["A + B", "C"] and tab.count(css(".alert.danger")) == 1

  before = everything_in(tab)
  for control in [Control.use_sample, :name_by_code] {
    control.work(tab)
    press(tab, "Keep my work")
    expect everything_in(tab) == before
  }
}

test "declining keeps a long paste, even one that's the same as the map's" {
  set_time_limit(120s)
  tab = open_squares(4)
  long: Text = coded_squares(3) + " ".repeat(200_000)
  tab.type("Outlines", "")
  tab.paste("Outlines", long)
  press(tab, "Read outlines")
  merge_in(tab, ["A", "B"])
  tab.paste("Outlines", long)
  press(tab, "Read outlines")
  press(tab, "Keep my work")
  expect tab.has_text(css(".alert"), "Got 200 KB")
}

test "declining a new naming property doesn't lose a choice that was waiting with it" {
  set_time_limit(120s)
  tab = open_squares(3)
  merge_in(tab, ["A", "B"])
  tab.type("The numbers are", "Latitude, longitude")
  tab.type("The numbers are", "x, y, with y going down")
  Control.name_by_code.work(tab)
  press(tab, "Keep my work")
  expect question_in(tab) == "" and names_in(tab) == ["A + B", "C"]
  expect tab.value("The numbers are") == "y_down" and tab.value("Name districts by") == "name"
}

// From snap 7 on, A and B snap together, and one of them would vanish.
fn open_twins() -> BrowserTab {
  tab = open_map(feature_collection([
    feature(`{"name":"A","code":"x"}`, "[0,0],[360,0],[360,360],[0,360]"),
    feature(`{"name":"B","code":"y"}`, "[0.2,0.2],[360.2,0.2],[360.2,360.2],[0.2,360.2]"),
    feature(`{"name":"C","code":"z"}`, "[0,-40],[40,-40],[40,-20]"),
    feature(`{"name":"D","code":"w"}`, "[90,-40],[130,-40],[130,-20]"),
  ]))

  merge_in(tab, ["C", "D"])
  tab
}

test "a choice that's refused says why, even if a naming property was declined after it" {
  set_time_limit(120s)
  has_paste_waiting = each(false, true)
  tab = open_twins()
  tab.type("Outlines", "A\n0,0 1,x")
  tab.click("Snap")
  tab.type("Snap distance", "8")
  tab.click("Paste")
  tab.type("Name districts by", "code")
  if has_paste_waiting { tab.click("Read outlines") }
  wait(1s)
  press(tab, "Keep my work")

  // The choice goes behind the paste, so its reason is the one that's left.
  if has_paste_waiting { press(tab, "Replace the map") }
  expect tab.has_text(css(".alert.danger"), "would vanish.")
  expect tab.value("Name districts by") == "name"
  tab.click("Snap")
  expect tab.value("Snap distance") == "5"
}
