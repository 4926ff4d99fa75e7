import json
import test_tabs { css, open_tab, role, wait }
import ./helpers { choose_file, explanation, remove_loaded, selection_title, tiles }
import ./rules/examples { batch_of }
import ./rules/targets { Targets }

with test_tabs

test "the README's example runs as shown" {
  set_time_limit(120s)
  tab = open_tab("/")
  tab.click("Gravel pit: Meets targets")
  before = tab.screen()
  expect explanation(tab) == "Meets targets. All four are met, 10 years after seeding."
  expect tiles(tab)[3] == "8.5%"
  choose_file(tab, """
    year,plot,species,cover_percent
    2026,GP1,Jarrah,30
    2026,GP1,Marri,5
    2026,GP1,Capeweed,60
    """)
  expect tab.texts(css("dialog li, dialog h3")) == [
    "2026: 0 new, 1 replaced and 0 unchanged",
    "1 mark changes.",
    "Gravel pit in 2026: Meets targets to Slipping",
  ]
  tab.click("Load")
  expect explanation(tab)
    == "Slipping. It misses on weed cover. Its gap to the targets was 0.0 points in 2025, "
      + "and is now 5.4, with species counted in 7 plots."
  expect tiles(tab)[3] == "15.4%"
  remove_loaded(tab)
  expect tab.screen() == before
}

test "the page fits a phone, whichever table is open" {
  tab = open_tab("/")
  tab.resize(360, 740)
  tab.click("Targets")
  for name in ["Scorecard", "Treatments", "Species", "Plots"] {
    tab.click(role(:tab, name))
    expect not tab.overflows_horizontally(css("html"))
  }
}

test "random use never breaks the page" {
  set_time_limit(120s)
  open_tab("/").run_random_steps(80)
}

test "Escape drops an area that was picked in the scorecard" {
  tab = open_tab("/")
  tab.click("Ore pad in 2023: Slipping")
  tab.press("escape")
  expect selection_title(tab) == "All restored ground"
}

test "wherever the focus is, Escape drops the selection if it has nothing else to do" {
  set_time_limit(120s)
  tab = open_tab("/")
  for (open, control) in [
    ("Scorecard", "2020"),
    ("Scorecard", "Plots to compare at"),
    ("Scorecard", "Ore pad in 2023: Slipping"),
    ("Treatments", role(:tab, "Treatments")),
    ("Treatments", role(:button, "Seeded")),
    ("Species", "Find Marri"),
    ("Species", "Next page"),
  ] {
    tab.click("Ore pad: Slipping")
    tab.click(role(:tab, open))
    tab.press_in(control, "escape")
    expect selection_title(tab) == "All restored ground"
  }
}

test "an Escape that closes or clears something keeps the selection, even held or with Shift" {
  set_time_limit(120s)
  tab = open_tab("/")
  tab.click("Compost")
  tab.click(role(:tab, "Species"))
  if each(false, true) { tab.key_down("shift") }
  for control in ["Method", "Filter by Standing", "Columns", css("input[type=search]")] {
    tab.click(control)
    tab.key_down("escape")
    tab.key_repeat("escape")
    tab.key_up("escape")
    expect selection_title(tab) == "Compost"
  }
}

// These are written out as browsers already hold them, so that a change of format can't hide.
test "sheets and targets that a browser has already saved still open" {
  gp1 = `[[2027,{"land":{"restored":"gravel_pit"},"number":1}],{"cover":[["jarrah",600],["capeweed",45]]}]`
  cf1 = `[[2027,{"land":{"undisturbed":"creek"},"number":1}],{"cover":[]}]`
  tab = open_tab("/")
  tab.store(:local, "sheets", `{"sheets":[` + "{gp1},{cf1}]\}")
  tab.store(:local, "targets", `{"richness":71,"likeness":70,"native_cover":46,"weed_cover":9}`)
  tab.reload()
  expect tab.is_visible("Includes 2 loaded sheets.")
  expect tiles(tab) == ["0.0%", "0.0%", "60.0%", "4.5%"]
  expect tab.texts(css(".target"))
    == ["Target ≥ 71%", "Target ≥ 70%", "Target ≥ 46%", "Target ≤ 9%"]
}

fn saved(rows: Str) -> Text { json.encode(batch_of(rows)) }

type Upset = play | other_tab_loads | other_tab_sets_a_target

// A press or a key closes a tooltip, so these are the ways for the page to change under one.
test "a tooltip never says other than what's under the pointer does now" {
  set_time_limit(300s)
  (plot, mark) = (".plot[data-tip^='WP1:']", ".year-mark[aria-label^='Gravel pit in 2025']")
  (target, upset): (Text, Upset) = each(
    (plot, :play),
    (plot, :other_tab_loads),
    ("#tile-weed_cover [data-tip*='in 2026']", :other_tab_loads),
    (mark, :other_tab_loads),
    (mark, :other_tab_sets_a_target),
  )

  // Nothing may scroll or move from under the pointer, so the window is tall, the note about loaded
  // sheets is there already, and the headline keeps to one line.
  tab = open_tab("/")
  tab.resize(1600, 1800)
  tab.store(:local, "sheets", saved("2017,RF1,,0"))
  if upset == :play { tab.click("Play the years") }
  tab.hover(css(target))
  wait(500ms)
  before = tab.attribute(css(target), "data-tip") else panic("it has a tip")
  expect tab.texts(role(:tooltip)) == [before]
  match upset {
    :play => wait(1s)
    :other_tab_loads => tab.store(:local, "sheets", saved("2025,GP1,,0\n2026,WP1,,0"))
    :other_tab_sets_a_target =>
      tab.store(:local, "targets", json.encode(Targets { native_cover: 90 }))
  }

  // The browser takes a frame to notice what's under the pointer.
  wait(250ms)
  now = tab.attribute(css(target), "data-tip")
  expect tab.count(css("{target}:hover")) == 1
  expect now != before and tab.texts(role(:tooltip)).all(tip => tip == now)
}
