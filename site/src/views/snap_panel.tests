import test_tabs { css, wait }
import ../test_support/visits { open_county, paste_in }

with test_tabs

test "the stray corner is snapped, and the borders are counted" {
  tab = open_county()
  tab.click("Next: Snap")
  expect tab.texts(css("#snap-distance")) == ["Snap within 0.1 units, or 0.1 px on a phone"]
  expect tab.texts(css(".facts dd")) == ["1", "0", "0.001"] and tab.is_visible(css("#overlaps"))
  expect tab.attribute(css(".moved"), "d") == "M970,376.11h0"

  tab.click("Next: Borders")
  expect tab.texts(css(".facts dd")) == ["4", "3", "4"]
  expect (tab.attribute(css("path.shared"), "d") else "").split('M').list().size - 1 == 4
}

test "junctions stay where they are as the slider moves" {
  tab = open_county()
  tab.click("Borders")
  for position in ["0", "66"] {
    tab.type("How far borders may move", position)
    drawn = tab.attribute(css(".junctions"), "d") else ""
    expect drawn.split_text("h0").list().sorted()
      == ["", "M500,115", "M500,376.11", "M500,637.22", "M970,376.11"]
  }
}

test "neighbors that don't touch are pointed out, and a longer snap joins them" {
  tab = open_county()
  paste_in(tab, "A: 0,0 180,0 180,99 0,99\nB: 181,0 360,0 360,99 181,99")
  tab.click("Borders")
  expect tab.has_text(css(".alert"), "No two districts share a border.")

  // These come faster than they can be worked out, and the last one has to win.
  tab.click("Snap")
  for position in ["10", "2", "9"] { tab.type("Snap distance", position) }
  wait(1s)
  expect tab.value("Snap distance") == "9" and not tab.is_visible(css("#overlaps"))
  tab.click("Borders")
  expect tab.texts(css(".facts dd")) == ["1", "2", "2"] and tab.count(css(".alert")) == 0
}

test "a sliver that's too wide at one spot to snap is still closed" {
  tab = open_county()
  paste_in(tab, "A: 0,0 180,0 179.85,50 180,99 0,99\nB: 180,0 360,0 360,99 180,99")
  tab.click("Snap")
  expect tab.texts(css(".facts dd")) == ["0", "1", "0.001"]
}

test "a fit that snapping couldn't keep is pointed out at each stage, until the snap is shorter" {
  tab = open_county()
  expect tab.count(css("#upsets")) == 0

  // Joining NW takes away the very short border between the other two.
  text = """
    SW: 0,0 1000,0 1000,1000 0,1000
    NE: 1000,999.9 2000,999.9 2000,1999.9 1000,1999.9
    NW: -0.1,1000 999.9,1000 999.9,2000 -0.1,2000
    """
  paste_in(tab, text)
  for stage in ["Export", "Snap"] {
    tab.click(stage)
    expect tab.texts(css("#upsets")) == [
      "Snapping has changed a junction, a neighbor or a piece of SW and NE, which already fit. "
        + "Look near 1000, 1000, or try a shorter snap distance.",
    ]
  }

  tab.type("Snap distance", "0")
  wait(1s)
  expect tab.count(css("#upsets")) == 0
}

// From position 7 on, these two snap together, and one of them would vanish.
const twins = "A: 0,0 360,0 360,360 0,360\nB: 0.2,0.2 360.2,0.2 360.2,360.2 0.2,360.2"

test "a drag to a snap that's refused says why" {
  tab = open_county()
  paste_in(tab, twins)
  tab.click("Snap")
  for position in ["7", "8"] { tab.type("Snap distance", position) }
  wait(1s)
  expect tab.value("Snap distance") == "5" and tab.count(css(".alert.danger")) == 1
}

test "a drag ends as its last position would alone, whatever it passed on the way" {
  set_time_limit(120s)
  tab = open_county()
  paste_in(tab, twins)
  tab.click("Snap")
  for path in ["8 4", "3 9", "7 8 6", "9 2 10", "10 9 8"] {
    drag = path.words().list()
    for position in drag { tab.type("Snap distance", position) }
    wait(1s)
    is_refused = drag[drag.size - 1] is "7" | "8" | "9" | "10"
    expect tab.count(css(".alert.danger")) == if is_refused { 1 } else { 0 }
    expect (tab.value("Snap distance") == drag[drag.size - 1]) != is_refused
  }
}

test "the warning gives its place in the order that the numbers were pasted" {
  tab = open_county()
  text = """
    SW: 40,10 40,11 41,11 41,10
    NE: 40.9999,11 40.9999,12 41.9999,12 41.9999,11
    NW: 41,9.9999 41,10.9999 42,10.9999 42,9.9999
    """
  paste_in(tab, text)
  tab.type("The numbers are", "Latitude, longitude")
  wait(1s)
  tab.click("Snap")
  expect tab.has_text(css("#upsets"), "Look near 41, 11,")
}
