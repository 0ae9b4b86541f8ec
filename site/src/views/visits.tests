// What the page tests share.
import test_tabs { BrowserTab, open_tab, wait }

// This map is 360 units wide, so a unit is a pixel on a phone. North's copy of one corner is 0.08
// out. West bulges into North by 2, and into South by 10, with a town inside that bulge.
pub const county = """
  West: 0,0 180,0 190,50 180,100 182,150 180,200 0,200
  South: 180,0 360,0 360,100 180,100 190,50
  North: 180,100 360,100.08 360,220 180,220 180,200 182,150
  Town: 183,49 185,49 185,51 183,51
  """

pub fn paste_in(tab: BrowserTab, text: Str) {
  tab.click("Paste your own")
  tab.type("Outlines", text)
  tab.click("Read outlines")
  wait(1s)
}

pub fn open_county() -> BrowserTab {
  tab = open_tab("/")
  paste_in(tab, county)
  tab
}
