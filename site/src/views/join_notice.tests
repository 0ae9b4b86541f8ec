import test_tabs { BrowserTab, css, wait }
import ../state/desk { Stage }
import ../test_support/globe { alaska, half_the_world_apart }
import ../test_support/visits { open_county, paste_in }

with test_tabs

fn stages_that_tell(tab: BrowserTab) -> List<Stage> {
  Stage.all.filter(stage => {
    tab.click(stage.label)
    tab.count(css("#joined")) > 0
  })
}

test "Paste and Export say which side was moved, until the numbers are set to x, y" {
  tab = open_county()
  paste_in(tab, alaska)
  expect stages_that_tell(tab) == [:paste, :output] and tab.count(css(".name.tiny")) == 0
  expect tab.texts(css("#joined")) == [
    "This map straddles the 180th meridian. To join it up, its positive longitudes were moved "
      + "360 degrees west, so they're exported below -180.",
  ]

  tab.click("Lists")
  tab.click("Copy it")
  expect (tab.copied() else "").contains("-187.5,52.5 -185.5,52.5 -186.5,53.5")

  tab.click("Paste")
  tab.type("The numbers are", "x, y, with y going up")
  wait(1s)
  expect stages_that_tell(tab).is_empty()
}

test "the negative side is named if it's the one that moved, and no side is if none did" {
  tab = open_county()
  paste_in(tab, "A: -17,179 -17,180 -16,180 -16,179\nB: -17,-180 -17,-179.5 -16,-180")
  expect tab.has_text(css("#joined"), "its negative longitudes were moved 360 degrees east")
  paste_in(tab, half_the_world_apart)
  expect stages_that_tell(tab).is_empty()
}
