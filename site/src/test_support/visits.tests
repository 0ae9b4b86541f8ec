// What the page tests share.
import test_tabs { BrowserTab, css, open_tab, wait }
import ./precincts { carried_in }

// This map is 360 units wide, so a unit is a pixel on a phone. North's copy of one corner is 0.08
// out. West bulges into North by 2, and into South by 10, with a town inside that bulge.
pub const county = """
  West: 0,0 180,0 190,50 180,100 182,150 180,200 0,200
  South: 180,0 360,0 360,100 180,100 190,50
  North: 180,100 360,100.08 360,220 180,220 180,200 182,150
  Town: 183,49 185,49 185,51 183,51
  """

pub fn paste_in(tab: BrowserTab, text: Str) {
  tab.click("Paste your own")
  tab.type("Outlines", text)
  tab.click("Read outlines")
  wait(1s)
}

pub fn open_county() -> BrowserTab {
  tab = open_tab("/")
  paste_in(tab, county)
  tab
}

// The sample is slow to load, so this doesn't wait for it.
pub fn open_map(text: Str) -> BrowserTab {
  tab = open_tab("/")
  tab.click("Cancel")
  tab.click("Paste your own")
  tab.paste("Outlines", text)
  press(tab, "Read outlines")
  tab
}

pub fn press(tab: BrowserTab, button: Str) {
  tab.click(button)
  wait(1s)
}

// This is for the six precincts.
pub fn choose_five(tab: BrowserTab) {
  tab.click("Export")
  for key in ["votes", "km2"] { tab.type(key, "Add up") }
  for key in ["ward", "geoid", "town"] { tab.type(key, "Keep") }
}

pub fn merge_by(tab: BrowserTab, key: Str) {
  tab.click("Merge")
  tab.type("Or merge by a property", key)
  press(tab, "Merge by it")
}

pub fn export_of(tab: BrowserTab, format: Str) -> Text {
  for button in ["Export", format, "Copy it"] { tab.click(button) }
  tab.copied() else panic("nothing was copied")
}

pub fn districts_in(tab: BrowserTab) -> List<Text> { carried_in(export_of(tab, "GeoJSON")) }

// What Export says of each chosen property, after its key.
pub fn reports_in(tab: BrowserTab) -> List<Text> {
  rows = tab.texts(css(".properties li div:has(small)"))
  reports = tab.texts(css(".properties li small"))
  List.filled_by(rows.size, at => "{rows[at].trim_suffix(reports[at]).trim()}: {reports[at]}")
}
