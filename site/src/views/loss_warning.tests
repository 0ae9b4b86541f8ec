import random
import test_tabs { BrowserTab, css, wait }
import ../state/desk { Stage }
import ../test_support/geojson { feature, feature_collection }
import ../test_support/piles { pile }
import ../test_support/visits { districts_in, merge_by, open_county, open_map, paste_in }

with test_tabs

const half_covered = "County: 0,0 100,0 100,100 0,100\nWest: 0,0 50,0 50,100 0,100"
const nearly_covered = "{half_covered}\nEast: 50,0 100,0 100,99 50,99"

fn warning_in(tab: BrowserTab) -> Text { tab.texts(css("#covered")).join("") }

test "a county that its wards all but cover is warned of, except while it's merged" {
  set_time_limit(120s)
  warning = "Overlaps leave County with only 0.5% of the ground that was pasted for it. "
    + "Where outlines overlap, the smaller district keeps the ground."
  tab = open_county()
  paste_in(tab, nearly_covered)
  for stage in Stage.all {
    tab.click(stage.label)
    expect warning_in(tab) == if stage is :paste { "" } else { warning }
  }

  tab.click("Lists")
  tab.click("Copy it")
  expect (tab.copied() else "").lines().filter(it => it.ends_with(":"))
    == ["County:", "West:", "East:"]

  tab.click("Merge")
  for name in ["County", "East"] { tab.click("Select {name}") }
  tab.click("Merge 2 districts")
  wait(1s)
  expect warning_in(tab) == ""
  tab.click("Split County + East")
  wait(1s)
  expect warning_in(tab) == warning
}

test "a county that a property only renames is still warned of, under its new name" {
  set_time_limit(120s)
  tab = open_map(feature_collection([
    feature(`{"name":"County","zone":"X"}`, "[0,0],[100,0],[100,100],[0,100]"),
    feature(`{"name":"West","zone":"Y"}`, "[0,0],[50,0],[50,100],[0,100]"),
    feature(`{"name":"East","zone":"Y"}`, "[50,0],[100,0],[100,99],[50,99]"),
  ]))

  merge_by(tab, "zone")
  expect districts_in(tab) == ["X:", "Y:"]
  expect warning_in(tab).starts_with("Overlaps leave X with only 0.5% of")
}

test "a county that keeps exactly half isn't warned of" {
  tab = open_county()
  paste_in(tab, half_covered)
  tab.click("Export")
  expect tab.count(css(".district")) == 2 and warning_in(tab) == ""
}

test "in any pile of districts, the warning names the three that keep least, and counts the rest" {
  set_time_limit(120s)
  tab = open_county()
  var dice = random.new(1)
  for count in 0..=4 {
    var drawn = pile(edit dice)
    while drawn.losers().size != count { drawn = pile(edit dice) }
    paste_in(tab, drawn.text)
    tab.click("Snap")
    (warning, named) = (warning_in(tab), drawn.losers()[..min(count, 3)])
    mentioned = warning.words().list().filter(word => word.starts_with("D"))
    expect mentioned.join(" ") == named.map(it => it.name).join(" ")
    for loser in named {
      percent = (100.0 * F64(loser.kept) / F64(loser.pasted)).round_to(1)
      expect warning.contains("{loser.name} with only {percent}%")
    }

    expect warning.contains("1 more") == (count == 4) and warning.is_empty() == (count == 0)
  }
}
