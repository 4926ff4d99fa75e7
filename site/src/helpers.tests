// What the page's tests share. Those that build sheets and surveys are in rules/examples.tests.
import test_tabs { BrowserTab, css, role }

// These work the page.

// The CSS selector of an area's label on the plan, whatever its verdict is.
pub fn area_label(area: Str) -> Text { ".area[aria-label^='{area}:']" }

pub fn pick_area(tab: BrowserTab, area: Str) { tab.click(css(area_label(area))) }

// This leaves the Plots table open.
pub fn pick_plot(tab: BrowserTab, code: Str) {
  tab.click(role(:tab, "Plots"))
  tab.type(css("input[type=search]"), code)
  tab.click("Plot {code}")
}

// This stops at the preview, or at the refusal.
pub fn choose_file(tab: BrowserTab, contents: [u8]) {
  tab.add_file("sheets.csv", "text/csv", contents)
  tab.type("Load sheets", "sheets.csv")
}

pub fn load(tab: BrowserTab, contents: Str) {
  choose_file(tab, contents)
  tab.click("Load")
}

pub fn remove_loaded(tab: BrowserTab) {
  tab.click("Remove loaded sheets")
  tab.click("Remove")
}

// The whole mine's Field sheets for 2025, with the page left on 2026.
pub fn download_2025(tab: BrowserTab) -> Text {
  tab.click("2025")
  tab.click("Field sheets")
  tab.click("2026")
  tab.downloads()[0].text()
}

// A download's heading, and its rows for the plots whose codes begin in these ways.
pub fn just_plots(download: Str, codes: [Str]) -> Text {
  lines = download.lines()
  rows = lines[1..].filter(row => codes.any(code => row.contains(",{code}")))
  "{lines[0]}\n{rows.join("\n")}"
}

// These read it back, and change nothing.

pub fn year_shown(tab: BrowserTab) -> Text? {
  tab.attribute(css(".years [aria-pressed=true]"), "aria-label")
}

pub fn selection_title(tab: BrowserTab) -> Text { only_text(tab, "#selected") }

pub fn explanation(tab: BrowserTab) -> Text { only_text(tab, "#explanation") }

// The four tiles' figures.
pub fn tiles(tab: BrowserTab) -> List<Text> { tab.texts(css(".tile strong")) }

// What the tiles say beside their figures, such as "on target".
pub fn standings(tab: BrowserTab) -> List<Text> { tab.texts(css(".standing")) }

pub fn number(tab: BrowserTab, selector: Str, attribute: Str) -> F64 {
  (tab.attribute(css(selector), attribute) else "").to_float() else panic("that isn't a number")
}

fn only_text(tab: BrowserTab, selector: Str) -> Text {
  [text] = tab.texts(css(selector)) else panic("the page has just one of these")
  text
}
