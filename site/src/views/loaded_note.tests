import test_tabs { BrowserTab, css, open_tab, role, wait }
import ../helpers { choose_file, download_2025, load, remove_loaded, year_shown }
import ../rules/examples { heading }

with test_tabs

fn opening(tab: BrowserTab) -> List<Text> { tab.texts(css("#headline, #loaded")) }

test "loaded sheets outlast a reload, and so does removing them" {
  set_time_limit(120s)
  tab = open_tab("/")
  before = tab.screen()
  load(tab, download_2025(tab).replace("2025", "2027"))
  for _ in 0..2 {
    expect opening(tab) == [
      "In 2027, 3 of 8 areas meet every target. Ore pad and Tailings dam have stalled. 3 are slipping.",
      "Includes 118 loaded sheets.",
    ]
    tab.reload()
  }

  remove_loaded(tab)
  expect tab.screen() == before
  tab.reload()
  expect tab.screen() == before
}

test "removing asks first, works by keyboard, and keeps a year that's still there" {
  set_time_limit(120s)
  tab = open_tab("/")
  load(tab, "{heading}\n2023,GP1,,0")
  tab.press_in("Remove loaded sheets", "enter")
  tab.press("escape")
  expect tab.is_visible("Includes 1 loaded sheet.") and tab.is_focused("Remove loaded sheets")
  tab.press("enter")
  tab.press_in("Remove", "enter")
  expect tab.count(css("#loaded")) == 0 and tab.is_focused("Load sheets")
  expect year_shown(tab) == "2023"
}

test "Play stops at 2026 if the later years are removed while it runs" {
  set_time_limit(120s)
  tab = open_tab("/")
  load(tab, "{heading}\n2030,GP1,,0")
  tab.click("2027")
  tab.click("Play the years")
  remove_loaded(tab)
  wait(3s)
  expect year_shown(tab) == "2026" and tab.is_visible("Play the years")
}

test "a browser that can't save says so, and the page still has the sheets" {
  set_time_limit(120s)
  tab = open_tab("/")
  tab.set_storage_full(true)
  load(tab, "{heading}\n2027,GP1,,0")
  load(tab, "{heading}\n2027,GP2,,0")
  expect tab.is_visible("Includes 2 loaded sheets.")
  expect tab.texts(role(:alert))
    == ["This browser couldn't save the change to the sheets, so a reload will undo it."]
  tab.set_storage_full(false)
  load(tab, "{heading}\n2027,GP3,,0")
  expect tab.texts(role(:alert)).is_empty()
  tab.reload()
  expect tab.is_visible("Includes 3 loaded sheets.")
}

test "saved sheets that are damaged or break the rules are left out, and the page says so" {
  set_time_limit(120s)
  tab = open_tab("/")
  load(tab, "{heading}\n2027,GP1,Jarrah,60\n2027,GP1,Marri,40")
  saved = tab.stored(:local, "sheets") else panic("they were saved")
  for damaged in [
    saved.replace("2027", "9027"), saved.replace("400", "401"), saved.first_bytes(20),
  ] {
    tab.store(:local, "sheets", damaged)
    tab.reload()
    expect year_shown(tab) == "2026" and tab.has_text(role(:alert), "can't be read")
  }
}

test "two tabs share their sheets, and an open preview follows the other's load" {
  set_time_limit(120s)
  (one, other) = (open_tab("/"), open_tab("/"))
  choose_file(one, "{heading}\n2027,GP1,,0\n2027,WP1,,0")
  load(other, "{heading}\n2027,GP2,,0")
  expect one.texts(css("#mark-changes li")) == ["West pit in 2027: Not surveyed to Too few plots"]
  one.click("Load")
  expect other.is_visible("Includes 3 loaded sheets.")
  remove_loaded(one)
  expect year_shown(other) == "2026"
}

test "a preview that missed another tab's load is shown again before anything is loaded" {
  set_time_limit(120s)
  tab = open_tab("/")
  load(tab, "{heading}\n2027,GP2,,0")
  saved = tab.stored(:local, "sheets")
  remove_loaded(tab)
  choose_file(tab, "{heading}\n2027,GP1,,0")
  tab.store(:local, "sheets", saved, is_heard: false)
  expect tab.is_visible("1 mark changes.")
  tab.click("Load")
  expect tab.is_visible("No mark changes.") and tab.stored(:local, "sheets") == saved
  tab.click("Load")
  expect tab.is_visible("Includes 2 loaded sheets.")
}
