import test_tabs { css, open_tab, wait }

with test_tabs

test "the sample keeps all its districts from one end of the slider to the other" {
  set_time_limit(120s)
  tab = open_tab("/")
  wait(1s)
  for position in ["0", "66"] {
    tab.type("How far borders may move", position)
    expect tab.count(css(".district")) == 15
    expect tab.texts(css(".name.tiny")) == ["Old Mint", "St. Agnes"]
  }
}
