import test_tabs { css }
import ./visits { open_county, paste_in }

with test_tabs

test "what's copied and downloaded is what the slider left, at the size that's shown" {
  tab = open_county()
  paste_in(tab, "Square: 0.000000,0.000000 180.000000,1.000000 360.000000,0.000000 360,360 0,360")
  tab.click("Export")
  tab.click("Lists")
  tab.click("Copy it")
  expect (tab.copied() else "").contains(" 180,1 ") and tab.is_visible("Copied.")

  tab.type("How far borders may move", "50")
  slimmed = "Square:\n# label 180,180\n0,0 360,0 360,360 0,360 0,0\n"
  expect tab.texts(css("#size > *")) == ["Lists", "52 B", "from 79 B", "34% smaller"]
  expect tab.attribute(css(".labels"), "d") == "M500,350h0"
  expect tab.attribute(css(".phone path"), "d") == "M0,360 360,360 360,0 0,0Z"
  expect tab.attribute(css(".phone svg"), "width") == "376"
  tab.click("Copy it")
  expect tab.copied() == slimmed
  tab.click("Download 52 B")
  expect tab.downloads().map(file => (file.name, file.text())) == [("districts.txt", slimmed)]
}

test "the text that's shown follows the format" {
  tab = open_county()
  tab.click("Export")
  tab.click("Show the text")
  expect tab.has_text(css("aside"), `{"type":"Topology"`)
  tab.click("GeoJSON")
  expect tab.has_text(css("aside"), `{"type":"FeatureCollection"`)
}
