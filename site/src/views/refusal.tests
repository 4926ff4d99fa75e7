import test_tabs { css, open_tab, wait }
import ../helpers { choose_file }
import ../rules/examples { heading }

with test_tabs

test "each faulty line is listed until it's dismissed, and nothing is loaded" {
  tab = open_tab("/")
  before = tab.screen()
  choose_file(tab, """
    {heading}
    2027,WP1,Jarrah,60
    2027,WP15,Jarrah,5
    2027,WP1,Eucalyptus marginata,5
    2027,WP1,Marri,40.1
    2027,WP1,Marri,40
    2020,SD1,Jarrah,5
    2027,WP2,Tuart,5
    2027,WP2,Marri,0.05
    2027,WP1,,0
    2041,RF1,Jarrah,5
    2027,WP3,Marri,0
    """)
  wait(30s)
  expect tab.texts(css("#refusal, #faulty-lines li")) == [
    "The file has 9 faulty lines.",
    "Line 3: There's no plot “WP15” on the plan.",
    "Line 4: Jarrah is on this sheet twice.",
    "Line 5: This takes the sheet's total to 100.1%, which is over 100%.",
    "Line 7: The year has to be after South dump's seeding, in 2020.",
    "Line 8: “Tuart” isn't on the list of species.",
    "Line 9: The cover has to be from 0.1 to 100, with at most one decimal, and “0.05” isn't.",
    "Line 10: This marks the plot bare, but its sheet already has plants.",
    "Line 11: The year has to be from 2017 to 2040, and 2041 isn't.",
    "Line 12: The cover has to be from 0.1 to 100, with at most one decimal, and “0” isn't.",
  ]
  expect tab.texts(css("dialog button")) == ["Dismiss"]
  tab.click("Dismiss")
  expect tab.screen() == before
}

test "empty lines above the heading are counted, and a long cell is quoted by its start" {
  tab = open_tab("/")
  choose_file(tab, """

    ,,,
    {heading}
    ,WP1,Jarrah,5
    2027,WP1,,5
    2027,WP2,,0
    2027,WP2,Marri,5
    2027,WP3,"Marri,5
    2027,WP3,{"a".repeat(70)},5
    """)
  expect tab.texts(css("#refusal, #faulty-lines li")) == [
    "The file has 5 faulty lines.",
    "Line 4: It has no year.",
    "Line 5: It has no species. Only a bare plot has none, with a cover of 0.",
    "Line 7: This plot is already marked bare that year, and a bare plot has just one row.",
    "Line 8: A quotation mark is out of place, or isn't closed.",
    "Line 9: “{"a".repeat(60)}…” isn't on the list of species.",
  ]
}

test "a row that runs past the heading is told how" {
  tab = open_tab("/")
  choose_file(tab, "{heading},\n2027,GP1,Jarrah,30,9\n2027,GP2,Jarrah,30,,\n2027,GP3,Jarrah,30,")
  expect tab.texts(css("#faulty-lines li")) == [
    "Line 2: It has something past the last column that line 1 names.",
    "Line 3: It has more cells than line 1 has columns.",
  ]
}

test "all the faulty lines are counted, and the first twenty are listed" {
  tab = open_tab("/")
  choose_file(tab, heading + "\n2027,XX1,Jarrah,5".repeat(25))
  expect tab.texts(css("#refusal")) == ["The file has 25 faulty lines. These are the first 20."]
  expect tab.texts(css("#faulty-lines b")) == List.filled_by(20, i => "Line {i + 2}:")
}

test "a file with no sheets, a bad heading or another encoding is refused with the reason" {
  tab = open_tab("/")
  rule = "Line 1 has to name each of the four columns once, with commas between them."
  for (contents, reason) in [
    (concat([heading]), "The file has no sheets under its heading."),
    (concat(["year,plot,species,cover\n2027,WP1,Jarrah,5"]), "{rule} It lacks cover_percent."),
    (concat(["{heading},YEAR,plot"]), "{rule} It repeats year and plot."),
    (
      concat([[0xff, 0xfe], heading]),
      "The file isn't UTF-8 text. In a spreadsheet, save it as CSV UTF-8.",
    ),
  ] {
    choose_file(tab, contents)
    expect tab.texts(css("#refusal, dialog button")) == [reason, "Dismiss"]
    tab.click("Dismiss")
  }
}

test "a curly apostrophe and a straight one list a species twice" {
  tab = open_tab("/")
  choose_file(tab, "{heading}\n2027,WP3,Paterson’s curse,5\n2027,WP3,Paterson's curse,5")
  expect tab.texts(css("#faulty-lines li")) == ["Line 3: Paterson's curse is on this sheet twice."]
}

test "ditto marks are refused, and don't swallow the rows between them" {
  tab = open_tab("/")
  choose_file(tab, """
    {heading},note
    2026,GP1,Jarrah,30,grazed
    2026,GP1,Marri,5,"
    2026,GP1,Capeweed,60,"
    """)
  expect tab.texts(css("#refusal, #faulty-lines b"))
    == ["The file has 2 faulty lines.", "Line 3:", "Line 4:"]
}
