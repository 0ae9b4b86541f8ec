// The phone draws what the SVG does, and the large map has rules of its own.
import test_tabs { BrowserTab, css }
import ../test_support/crowds { county_with, square }
import ../test_support/readers { circles_drawn, names_drawn }
import ../test_support/visits { export_of, open_map, paste_in }

with test_tabs

// Checks that the phone and the SVG both have just these circles.
fn expect_circles(tab: BrowserTab, middles: [(F64, F64)], radius: F64, is_faint: Bool) {
  svg = export_of(tab, "SVG")
  expect circles_drawn(svg) == middles.map(middle => (middle, radius))
  expect svg.lines().count(it => it.contains("stroke-opacity='0.35'"))
    == if is_faint { middles.size } else { 0 }

  opacity = if is_faint { 0.35 } else { 1.0 }
  expect tab.count(css(".phone circle")) == middles.size
  for (x, y) in middles {
    expect tab.count(css(".phone [cx='{x}'][cy='{y}'][r='{radius}'][stroke-opacity='{opacity}']"))
      == 1
  }
}

fn expect_names(tab: BrowserTab, names: [Text]) {
  expect names_drawn(export_of(tab, "SVG")).map(it => it.0) == names
  expect tab.texts(css(".phone text")) == names
}

test "a fourth tiny district in one spot makes a crowd on the phone, but not on the large map" {
  set_time_limit(120s)
  three: List<Text> = [square("A", 40, 40, 4), square("B", 44, 40, 4), square("C", 40, 44, 4)]
  middles: List<(F64, F64)> = [(42.0, 198.0), (46.0, 198.0), (42.0, 194.0)]
  tab = open_map(county_with(three))
  expect_circles(tab, middles, 7.0, false)
  expect_names(tab, ["County", "A", "B", "C"])

  paste_in(tab, county_with(three + [square("D", 44, 44, 4)]))
  expect_circles(tab, middles + [(46.0, 194.0)], 2.0, true)
  expect_names(tab, ["County", "A", "B", "C"])
  expect tab.texts(css("#left-out"))
    == ["1 name doesn't fit, and is left out of the phone and the SVG drawing."]
  expect tab.texts(css(".map .name")) == ["County", "A", "B", "C", "D"]
  expect tab.count(css(".map .locator")) == 4 and tab.count(css(".map .faint")) == 0
}

test "an eleventh tiny district is too many to name on the large map, but not on the phone" {
  set_time_limit(120s)
  towns = List.filled_by(11, at => square("T{at + 1}", 20 + 30 * at, 20, 4))
  names: List<Text> = ["County"] + List.filled_by(11, at => "T{at + 1}")
  tab = open_map(county_with(towns[..10]))
  expect tab.texts(css(".map .name")) == names[..11]
  expect tab.count(css(".map .locator")) == 10 and tab.count(css(".map .faint")) == 0

  paste_in(tab, county_with(towns))
  expect tab.texts(css(".map .name")) == ["County"] and tab.count(css(".map .faint")) == 11
  expect_circles(tab, List.filled_by(11, at => (F64(22 + 30 * at), 218.0)), 7.0, false)
  expect_names(tab, names)
}

fn expect_frame(tab: BrowserTab, view_box: Str, x: F64, y: F64) {
  svg = export_of(tab, "SVG")
  expect svg.contains("viewBox='{view_box}'") and names_drawn(svg).map(it => it.1) == [(x, y)]
  expect tab.attribute(css(".phone svg"), "viewBox") == view_box
  expect tab.count(css(".phone text[x='{x}'][y='{y}']")) == 1
}

test "the phone and the SVG have one frame, in the far north and for a tall map" {
  set_time_limit(120s)
  tab = open_map("O'Fjord: 10,59.5 12,59.5 12,60.5 10,60.5")
  expect_frame(tab, "-8 -20 376 400", 180.0, 183.0)
  expect export_of(tab, "SVG").contains("<path data-name='O&apos;Fjord' data-label='180,180' ")
  expect tab.attribute(css(".phone path"), "d") == "M0,360 360,360 360,0 0,0Z"

  paste_in(tab, "Tall: 0,0 100,0 100,1120 0,1120")
  expect_frame(tab, "-8 -20 66 600", 25.0, 283.0)
}
