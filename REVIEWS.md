# Reviews

Nothing in these two reviews is still open. Their bugs are fixed, and the owner has answered their
questions. README.md gives the rules and limits that came of them.

## 2027-01-08, at 221f4cd

I found two small bugs, and no wrong verdict on sheets that were read as written. The first question
for the owner, about ditto marks, could do more harm than either bug.

**What I tried,** mostly on the built page in Chromium:

- Four shuffled random files for 2022 to 2040, with missed plots, missed stands and bare sheets,
  against my own calculation in exact fractions. All 736 scorecard marks and 370 previewed changes
  agreed, and so did the tiles' figures and the last-time sentence in 204 views of an area.
- Odd quoting and cells, a file pasted in twice, and a 120,000-row file, which previews in 2 seconds.
- Loading again, replacing, removing and reloading, and two tabs with the browser's storage full.
- A lasso that leaves the plan, Escape, the Species table's search and pages, and a phone's width.

### Bugs

**1. A selection is said to be held against a stand that wasn't surveyed.**

- *Input.* Download the whole mine's Field sheets for 2025. Keep the GP, OP and WW rows, change their
  year to 2027, load them, and click Compost. That's a crew that hasn't handed in Creek forest yet.
- *Right answer.* The page shouldn't name Creek forest as a source of the figures, since it has no
  sheet in 2027. All 12 undisturbed plots are in Wandoo woodland, which isn't Gravel pit's stand.
- *What it did.* It says "15 of 15 plots surveyed in 2027, against 12 undisturbed plots in Wandoo
  woodland and Creek forest." Likeness reads 44.8%, and becomes 59.4% once the CF rows are loaded.
  The tiles do say "too few plots", but only while 2027 is on show. From a later year, the trend has
  a solid dot joined to its neighbors, "44.8% in 2027", which looks like a real fall from 63.2%.

**2. A cover with a decimal comma loses its decimal if the heading has a column after it.**

- *Input.*

      year,plot,species,cover_percent,note
      2027,GP1,Jarrah,30,9,

- *Right answer.* Line 2 is faulty. README.md says that a cover such as 5,5 is, and this row has six
  cells under five columns. Without the note column, `2027,GP1,Jarrah,30,9` is refused.
- *What it did.* It loads the file with no warning, and Field sheets gives the cover as 30.0. That
  shorter row loads as 30.0 too if the heading just ends in a comma, with no fifth name.

### For the owner to decide

1. **Should a quoted note be able to swallow rows?** Two ditto marks in a typed file make one quoted
   cell, and the rows between are dropped without a word. That's valid CSV, and README.md allows a
   row to span lines, so I don't count it as a bug. But it can pass an area that should fail:

       year,plot,species,cover_percent,note
       2026,GP1,Jarrah,30,grazed
       2026,GP1,Marri,5,"
       2026,GP1,Capeweed,60,"

   The Capeweed is lost, the preview says "No mark changes.", and Gravel pit still Meets targets with
   6.9% weeds. With `same` in place of each mark, it's Slipping with 15.4%.
2. **Should the last-time sentence say when it compares different ground?** README.md names this
   limit, but the page doesn't, and the built-in surveys run into it. Ripped only in 2020 reads "At 6
   plots each, that's 6.7 fewer natives than in 2019.", though 2019 is all Tailings dam and 2020 is
   all Mill site. Fresh topsoil in 2024 has "4.0 fewer natives than in 2023", though only East pit
   was surveyed, and it had "as many natives as in 2023".
3. **Is "At 6 plots each" wanted?** README.md still asks for this departure from the ticket to be
   confirmed. It does follow SPEC.md. West pit held 24 natives in 2020 and 33 in 2021, which reads as
   "1.7 more".
4. **Should the Treatments table say that it pools areas?** README.md names this limit too. In 2025,
   Compost has 32.0 natives, close to Fresh topsoil's 32.6, though its areas hold 29 and 24.
5. **Are the limits on a file too tight for a real crew?** README.md names both. One plant that isn't
   on the list, or 80% Jarrah over 40% Bracken, refuses the whole file. So does "Paterson’s curse"
   with a curly apostrophe. The refusal is clear, but a crew could only get past the first two by
   leaving out what it found, and leaving out a new weed flatters the area.

## 2027-01-08, second review, at 63cb47d

I looked where the review above didn't, and found two bugs in what the page shows. No verdict or
figure was worked out wrongly. The code hasn't changed, so the bugs and questions above still stand.

**What I tried,** on the built page in Chromium:

- 98 random lassos, some with Shift, against my own geometry and exact fractions. The plots caught,
  the tiles' figures, the curve's counts and 2,250 rows of the Species table all agreed. So did the
  Treatments table in every built-in year, and 2,880 marks under 40 sets of targets.
- A click or a tap on each of the 84 restored plots, at five widths from 320 to 1,400 pixels.
- Hovering, loading and removing during Play, the curve's slider as the selection changes, and the
  tables' sorting, filters and hidden columns.
- Saved sheets that were cut short or cleared, and Back after another tab's load.
- Printing, dark mode and forced colors, and a target's slider with 24 years (0.2 seconds a step).

### Bugs

**1. A printout has no Meets targets, Stalled or Slipping marks.**

- *Input.* Open the page, and print it to PDF with Chromium's default settings, which leave out
  background graphics.
- *Right answer.* Each verdict shows, as on the screen. SPEC.md has the page mark which areas meet
  the targets and which have stalled. Nothing promises printing, but README.md says that a team
  reports these marks to a regulator, and they have no download.
- *What it did.* All 19 such marks in the scorecard are blank, and so are those on the plan and in
  its legend. The other three kinds still print, so the only verdict left is Recovering. Ore pad has
  six rising arrows and then nothing for its four years of Slipping. In 2026, West pit (Meets
  targets) and Tailings dam (Stalled) have the same empty box. With background graphics on, the marks
  print, though with sheets up to 2040 the last year runs off the paper.

**2. A plot's tooltip keeps an earlier year's cover during Play.**

- *Input.* Open the page, press Play, and at once rest the pointer on WP1, West pit's top left plot.
- *Right answer.* The tooltip follows the year on show, as the ring does, or else it closes. It
  should say "not surveyed in 2024", and "68.7% natives, 5.4% weeds" in 2026.
- *What it did.* It says "WP1: 15.7% natives, 19.9% weeds" throughout. That's 2017's cover, but it
  names no year. So it gives figures for 2024, when nobody visited, and is still wrong once Play has
  stopped at 2026. It's put right only when the pointer leaves the plot and comes back.

### For the owner to decide

1. **Should a preview say when it goes by changed targets?** README.md says that it uses the current
   ones, but the dialog doesn't, and they outlast a reload. Set the weed target to 20%, reload, and
   choose a file of `2026,GP1,Jarrah,30` and `2026,GP1,Capeweed,60`. The preview says "No mark
   changes.", though by the team's targets Gravel pit goes from Meets targets to Slipping.
2. **Should one loaded sheet be removable?** Load `2037,GP1,Jarrah,30`, a slip for 2027, and then the
   corrected row. The page still opens on "In 2037, 0 of 8 areas meet every target." No file can
   take a sheet away, so the only cure is to remove every loaded sheet and load them all again.
3. **Should a crew get back undisturbed sheets that it hands in first?** The ticket mended only the
   other order. With just the three stands loaded for 2027, Field sheets is disabled. With Gravel pit
   too, the whole mine's download leaves out the 24 sheets of Ridge forest and Wandoo woodland. So
   downloading each year before Remove loaded sheets can lose those.
4. **May a year with Too few plots be compared with another?** README.md's first rule for the marks
   says that "no other year is compared with that one", and the verdicts keep to it. But Mill site in
   2024 reads "At 3 plots each, that's 2.8 more natives than in 2023.", when 2023 had 3 of its 7
   plots. That's the year that the ticket asks for, so I don't count it as a bug.
