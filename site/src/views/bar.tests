import test_tabs { BrowserTab, css, open_tab, role }

with test_tabs

fn percent_full(tab: BrowserTab, bar: Str) -> List<Text> {
  track = tab.bounding_boxes(css(".track"))[0].width
  tab.bounding_boxes(css(bar)).map(fill => (100.0 * fill.width / track).to_fixed(0))
}

test "a species' bars are its share of each side's own plots" {
  tab = open_tab("/")
  tab.click("Ore pad: Slipping")
  tab.click(role(:tab, "Species"))
  tab.type(css("input[type=search]"), "bearded oat")
  expect percent_full(tab, ".tone-weed") == ["100"]
  expect percent_full(tab, ".tone-reference") == ["25"]
}

test "a treatment's bar is its share of the 36 natives" {
  tab = open_tab("/")
  tab.click("Treatments")
  expect percent_full(tab, ".tone-native") == ["89", "82", "73", "59"]
}
