import test_tabs { css, wait }
import ../test_support/visits { open_county, paste_in }

with test_tabs

test "a paste is counted and drawn, north up" {
  tab = open_county()
  expect tab.texts(css("#read")) == ["4 districts, 22 points"]
  paste_in(tab, "Only: 0,0 10,0 0,10")
  expect tab.attribute(css(".district"), "d") == "M180,670 820,670 180,30Z"
  tab.type("The numbers are", "x, y, with y going down")
  wait(1s)
  expect tab.attribute(css(".district"), "d") == "M180,30 180,670 820,30Z"
}

test "a bad paste is explained, and the map and the text both stay" {
  tab = open_county()
  paste_in(tab, "A\n0,0 1,x")
  expect tab.texts(css(".alert")) == ["Line 2: “x” isn't a coordinate. Nothing was changed."]
  expect tab.count(css(".district")) == 4 and tab.value("Outlines") == "A\n0,0 1,x"
  paste_in(tab, "A: 0,0 9,0 0,9\nB: 0,0 9,0 0,9")
  expect tab.has_text(css(".alert"), "B would vanish.")
  paste_in(tab, "A: 0,0 9,0 0,9")
  expect tab.count(css(".alert")) == 0
}

test "a dropped file is opened, and can be named by another property" {
  tab = open_county()
  feature = `{"type":"Feature","properties":{"code":7,"name":"Hill"},`
    + `"geometry":{"type":"Polygon","coordinates":[[[0,0],[9,0],[0,9]]]}}`
  tab.add_file("wards.json", "application/json", feature.bytes)
  tab.drop_files(css(".drop-zone"), ["wards.json"])
  wait(1s)
  expect tab.is_visible("wards.json") and tab.texts(css(".name")) == ["Hill"]
  tab.type("Name districts by", "code")
  wait(1s)
  expect tab.texts(css(".name")) == ["7"]
}

test "a file that isn't text is refused" {
  tab = open_county()
  tab.add_file("wards.shp", "application/octet-stream", [0, 255, 254])
  tab.drop_files(css(".drop-zone"), ["wards.shp"])
  wait(1s)
  expect tab.has_text(css(".alert"), "wards.shp isn't text.")
}

test "a change that's canceled leaves the map and its control as they were" {
  tab = open_county()
  tab.type("The numbers are", "x, y, with y going down")
  tab.click("Cancel")
  wait(1s)
  expect tab.value("The numbers are") == "y_up" and not tab.is_visible("Cancel")
}

test "long pastes are set aside, and are read with what's typed between them" {
  tab = open_county()
  padding = " ".repeat(longest_shown)
  tab.type("Outlines", "Wrong: ")
  tab.paste("Outlines", "x{padding}")
  tab.click("Discard it")
  expect tab.is_disabled("Read outlines")

  tab.type("Outlines", "Été: ")
  tab.paste("Outlines", "0,0 9,0 0,9{padding}")
  tab.type("Outlines", "Hiver: ")
  tab.paste("Outlines", "9,9 9,0 0,9{padding}")
  expect tab.value("Outlines") == "" and tab.has_text(css(".alert"), "Got 400 KB")
  tab.click("Read outlines")
  wait(1s)
  expect tab.texts(css(".name")) == ["Été", "Hiver"] and tab.count(css(".alert")) == 0
}

test "long pastes with no names stay separate" {
  tab = open_county()
  padding = " ".repeat(longest_shown)
  tab.type("Outlines", "")
  for outline in ["0,0 9,0 9,9 0,9", "9,0 18,0 18,9 9,9"] {
    tab.paste("Outlines", "{outline}{padding}")
  }

  tab.click("Read outlines")
  wait(1s)
  expect tab.texts(css(".name")) == ["District 1", "District 2"]
}

test "a long paste starts on a new line, after the text that was in the field" {
  set_time_limit(120s)
  tab = open_county()
  tab.type("Outlines", "A: 0,0 10,0 10,10 0,10")
  tab.paste("Outlines", "B:\n20,0 30,0 30,10 20,10{" ".repeat(longest_shown)}")
  tab.click("Read outlines")
  wait(1s)
  expect tab.texts(css(".name")) == ["A", "B"]
}

test "wherever the caret is, a long paste takes none of the field's points and adds no blank line" {
  set_time_limit(120s)
  tab = open_county()
  padding = " ".repeat(longest_shown)
  for (typed, keys, pasted, read) in [
    ("A: 0,0 10,0 10,10 0,10", "home", "B: 20,0 30,0 30,10", "2 districts, 7 points"),
    (
      "A: 0,0 10,0 10,10 0,10",
      "left left left left",
      "B: 20,0 30,0 30,10",
      "2 districts, 7 points",
    ),
    ("0,0 10,0 10,10", "end", "5,12 0,10 -2,5", "1 district, 6 points"),
    ("0,0 10,0 10,10\n", "end", "5,12 0,10 -2,5", "1 district, 6 points"),
    ("A: 0,0 10,0 10,10 0,10", "shift+home", "B: 20,0 30,0 30,10", "1 district, 3 points"),
  ] {
    tab.type("Outlines", typed)
    for key in keys.words() { tab.press_in("Outlines", key) }
    tab.paste("Outlines", "{pasted}{padding}")
    tab.click("Read outlines")
    wait(1s)
    expect tab.texts(css("#read")) == [read] and tab.count(css(".alert")) == 0
    if read.starts_with("2") { expect tab.texts(css(".name")) == ["A", "B"] }
  }
}
