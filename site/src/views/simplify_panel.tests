import test_tabs { css }
import ../test_support/visits { open_county, paste_in }

with test_tabs

const slider = "How far borders may move"

test "the magnifier is over the largest change, and can be put away" {
  tab = open_county()
  tab.click("Simplify")
  expect tab.texts(css("#change")) == ["No border has moved."] and tab.count(css(".magnifier")) == 0
  expect tab.texts(css("#points dd")) == ["26", "from 22"]

  tab.type(slider, "50")
  expect tab.texts(css("#allowance")) == ["3.2 px"]
    and tab.texts(css("#points dd")) == ["24", "from 22"]
  expect tab.texts(css("#change")) == ["2 units between West and North. That's 2 px on a phone."]
  expect tab.attribute(css(".magnifier"), "transform") == "translate(505.22 245.56)"
  expect tab.attribute(css(".magnifier .before"), "d") == "M-16,400 0,0M0,0 -16,-400"
  expect tab.attribute(css(".magnifier line"), "x2") == "-16"

  tab.click("Magnify it on the map")
  expect tab.count(css(".magnifier")) == 0
}

test "the shortcut that would strand the town is refused, and marked" {
  tab = open_county()
  tab.click("Simplify")

  // The town starts at one corner, which is fixed. Its other three are refused.
  tab.type(slider, "59")
  expect tab.texts(css(".facts dd")) == ["0", "3"]
  tab.type(slider, "61")
  expect tab.texts(css(".facts dd")) == ["1", "3"]
  expect tab.attribute(css("path.crossing"), "d") == "M526.11,506.67h0"
  for name in ["West", "South"] {
    expect (tab.attribute(css("[data-name='{name}']"), "d") else "").contains("526.11,506.67")
  }
}

// At 60 degrees north this district is square, and its dent of 0.02 degrees is 1,112 m deep.
test "a map in degrees is drawn and measured for its latitude" {
  tab = open_county()
  paste_in(tab, "Fjord: 10,59.5 12,59.5 11.98,60 12,60.5 10,60.5")
  tab.click("Simplify")
  tab.type(slider, "55")
  expect tab.texts(css("#change")) == ["1.1 km on the edge of Fjord. That's 3.6 px on a phone."]
  expect tab.texts(css(".magnifier text")) == ["1.1 km"]
  expect tab.attribute(css(".district"), "d") == "M180,670 820,670 820,30 180,30Z"
  expect tab.attribute(css(".original"), "d") == "M180,670 820,670 813.6,350 820,30 180,30 180,670"
  expect tab.count(css(".bars .chosen ~ span")) == 66 - 55
  expect (tab.attribute(css(".bars .chosen"), "style") else "").contains("80%")
}
