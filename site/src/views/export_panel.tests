import test_tabs { BrowserTab, css, open_tab, wait }
import ../test_support/crowds { county_of_precincts, grid_of_precincts, square }
import ../test_support/readers { circles_drawn, names_drawn }
import ../test_support/visits { export_of, open_county, open_map, paste_in }

with test_tabs

test "what's copied and downloaded is what the slider left, at the size that's shown" {
  tab = open_county()
  paste_in(tab, "Square: 0.000000,0.000000 180.000000,1.000000 360.000000,0.000000 360,360 0,360")
  tab.click("Export")
  tab.click("Lists")
  tab.click("Copy it")
  expect (tab.copied() else "").contains(" 180,1 ") and tab.is_visible("Copied.")

  tab.type("How far borders may move", "50")
  slimmed = "Square:\n# label 180,180\n0,0 360,0 360,360 0,360 0,0\n"
  expect tab.texts(css("#size > *")) == ["Lists", "52 B", "from 79 B", "34% smaller"]
  expect tab.attribute(css(".labels"), "d") == "M500,350h0"
  expect tab.attribute(css(".phone path"), "d") == "M0,360 360,360 360,0 0,0Z"
  expect tab.attribute(css(".phone svg"), "width") == "376"
  tab.click("Copy it")
  expect tab.copied() == slimmed
  tab.click("Download 52 B")
  expect tab.downloads().map(file => (file.name, file.text())) == [("districts.txt", slimmed)]
}

test "the text that's shown follows the format" {
  tab = open_county()
  tab.click("Export")
  tab.click("Show the text")
  expect tab.has_text(css("aside"), `{"type":"Topology"`)
  tab.click("GeoJSON")
  expect tab.has_text(css("aside"), `{"type":"FeatureCollection"`)
}

test "a text that's too long isn't shown, and a shorter format of the same map is" {
  set_time_limit(240s)
  squares = List.filled_by(900, at => square("P{at}", at % 30 * 12, at / 30 * 12, 12))
  tab = open_map(squares.join("\n"))
  for button in ["Export", "GeoJSON", "Show the text"] { tab.click(button) }
  too_long = "It's too long to show here, but you can copy or download it."
  expect tab.is_visible(too_long)
  tab.click("Lists")
  expect not tab.is_visible(too_long)
  expect tab.texts(css("aside pre")).join("").starts_with("P0: # label 6,6 ")
}

// Checks that the phone and the SVG agree, and returns how many names and circles they have.
fn drawn_in(tab: BrowserTab) -> (Size, Size) {
  svg = export_of(tab, "SVG")
  expect tab.texts(css(".phone text")) == names_drawn(svg).map(it => it.0)
  expect tab.count(css(".phone circle")) == circles_drawn(svg).size
  (names_drawn(svg).size, circles_drawn(svg).size)
}

test "the phone and the SVG have the same names, and Export counts the rest" {
  set_time_limit(120s)
  (map, districts, tiny) = each((county_of_precincts(), 101, 100), (grid_of_precincts(), 144, 0))
  tab = open_map(map)
  (names, circles) = drawn_in(tab)
  expect circles == tiny
  expect tab.texts(css("#left-out"))
    == ["{districts - names} names don't fit, and are left out of the phone and the SVG drawing."]
}

test "the sample has room for all its names" {
  set_time_limit(120s)
  tab = open_tab("/")
  wait(1s)
  expect drawn_in(tab) == (15, 2) and tab.count(css("#left-out")) == 0
}
