# Mine Land Recovery

This page is for a team that has to show a regulator that native plants are returning to a closed
mine. A crew lists the species and their ground cover in small fixed plots each year. The page holds
each of eight restored *areas* against the nearest *stand* of undisturbed bush, corrects the counts
of species for how much surveying was done, and says which areas meet the team's targets and which
have stalled or are slipping.

The species are real. The mine and its ten years of surveys are invented, and a team can load more.
The page has no server. It's written in Stet, whose pages are experimental, and it has been tried
only in Chromium.

## Using it

You need Stet, and Node 22.15 or later. Run this in the project's folder, and open
http://127.0.0.1:8080.

    stet run --watch

### An example

The page opens on the whole mine in 2026. Click **Gravel pit** on the site plan, and its verdict
appears beside the plan, above its four figures. Its weed cover is 8.5%.

> Meets targets. All four are met, 10 years after seeding.

Now suppose that the crew corrects its *sheet* for the plot GP1, which is its record of that year's
visit. Save this as sheets.csv.

    year,plot,species,cover_percent
    2026,GP1,Jarrah,30
    2026,GP1,Marri,5
    2026,GP1,Capeweed,60

Click **Load sheets** and choose the file. A preview says what would change.

> 2026: 0 new, 1 replaced and 0 unchanged
>
> 1 mark changes.
>
> Gravel pit in 2026: Meets targets to Slipping

Click **Load**. Capeweed is a weed, so the weed cover rises to 15.4%, and the verdict changes.

> Slipping. It misses on weed cover. Its gap to the targets was 0.0 points in 2025, and is now 5.4,
> with species counted in 7 plots.

To put the page back, click **Remove loaded sheets** and then **Remove**.

### The other controls

- **To select plots,** draw a loop around them on the plan, or click a plot, an area or a soil
  treatment. The species curve and the figures follow as you draw. A loop can't begin on an area's
  label, which is a button. Shift adds plots, or removes them if they're all selected already.
  Escape drops a loop, and then the selection.
- **Without a pointer,** use the Plots table, which gives each plot's cover and selects it with
  Enter. Shift and Enter adds or removes a plot, an area or a treatment.
- **To see another year,** pick it on the timeline or press Play. The areas' labels and the plots'
  tooltips follow the year on show, and the timeline and the scorecard scroll to it.
- **The tables** give every verdict by year, compare the treatments, and list the selection's
  species. Click a species to find it on the plan.
- **Targets** lets you try other targets, and **Method** says how each figure is worked out.
- **Field sheets** downloads the sheets behind the figures. It's offered whenever a selected plot
  has a sheet that year.
- **A printout** has every mark, the legend's colors and every year of the scorecard, even with
  background graphics off.

## Rules and limits

### What must always hold

1. A species counts once in a selection, however many of its plots hold it.
2. Species richness is compared only at equal numbers of plots, whether it's between restored and
   undisturbed ground, between treatments or between years.
3. Weeds never count toward the native targets.
4. An area never passes, or counts as on target, in a year when half or more of its plots weren't
   surveyed. So it never passes on a year with no survey.
5. An area that misses its targets, and has fallen 5.0 points or more further from the native ones
   since it was last judged, is Slipping, whatever its weeds have done.
6. The comparison with last time never names a year in which none of the selected plots was
   surveyed, and a plot that was surveyed in only one of its two years never counts toward the gain
   or loss.
7. A load is all or nothing. Afterward, each of the file's sheets is exactly as written, and every
   other is as before. A refused or canceled file changes nothing.
8. In a file that loads, every line below the heading is one row of its sheets, unless its cells are
   all empty.
9. The marks that a load changes are exactly those that its preview listed.
10. Loading a fresh Field sheets download changes no sheet.

### Selections

Only restored plots can be selected. A selection isn't saved, and has no Undo.

In each year, a selection is held against the nearest stands of those of its plots that were
surveyed, with each stand pooled in once. The page says that it's "against" only the stands that
have a sheet, and names any others next, as in "Creek forest wasn't surveyed." If none has one, the
tiles have dashes, and the page says "There's no curve until the undisturbed plots are surveyed
too."

A selection has *enough plots* when five of its own were surveyed, and five in each stand that it's
held against. That's all that a treatment needs to be in the Treatments table, where every side is
counted at the smallest side of any. That table pools each treatment's areas, and pooling raises
richness, so a treatment can look better there than any of its areas does.

### Figures and targets

| Figure | What it is | Target |
|-|-|-|
| Native species | It's the restored plots' average count of natives, as a share of the undisturbed plots'. It's 0% if those have no natives. | At least 70% |
| Likeness | It's the Bray–Curtis similarity of the two sides' mean native cover. It's 0% if neither has natives. | At least 50% |
| Native cover | It's the mean over the restored sheets. | At least 45% |
| Weed cover | It's the mean over the restored sheets. | At most 10% |

An average count is taken over every way of picking as many plots as the smaller side has. The
curve's slider can compare at fewer, which doesn't move the figure.

A figure is exact until it's rounded to a tenth of a point, against the restored ground, so weed
cover goes up and the others go down. An area that's exactly on a target meets it, and one that
misses by however little doesn't. The curve and the printed counts of species are worked out to nine
decimal places, and no figure or verdict rests on them.

The browser remembers changed targets. If a saved one isn't from 0% to 100%, the team's are used.

### Verdicts

Only a whole area gets a verdict, so nobody can pass one by selecting its best plots. It *can be
judged* in a year when it has enough plots, and those are more than half of its own.

Its *gap* is the points by which its four rounded figures miss their targets, added up, and its
*native gap* is the same without the weeds. A gap is only measured against a year in which the area
can be judged, with species counted at the smallest side of either year. Its *baseline* is the
latest such year that's at least three years back.

An area gets the first of these verdicts that fits.

| Verdict | When |
|-|-|
| Not surveyed | None of its plots has a sheet that year. |
| Too few plots | It can't be judged. |
| Meets targets | That year's figures meet all four targets. |
| Slipping | Its gap or its native gap has grown by 5.0 points or more since it was last judged, however long ago. |
| Stalled | It has closed none of its baseline's gap, or less than 5% for each year since, up to ten years. If it misses a native target, the same goes for its native gap. |
| Recovering | It has kept that pace, or has no baseline yet. |

The pace doesn't compound, so an area that has halved both gaps hasn't Stalled, though a gap that
was zero can't be halved. Small losses never add up to Slipping. The two years that a verdict
compares may have different plots, so visiting other plots can look like progress, or like a slip.

### Tiles and trends

Each figure has a tile, which says the first of these that fits.

| When | It says |
|-|-|
| There are no figures. | It has a dash. |
| The selection doesn't have enough plots, or is one area that can't be judged. | "too few plots" |
| The selection is one whole area. | "on target", or how far it's "short" or "over" |
| The selection is two or more whole areas, and nothing else. | "1 of 2 areas on target" |
| It's any other selection. | It has just the figure. |

That count is of the areas that can be judged and whose own figure, against their own stand, meets
the target. It's green only when all of them do.

Under each figure is its trend, which always shades its target, and has a dot for each year that has
figures. A dot is hollow if any plot was missed, in the selection or in a stand that it's held
against that year. The species trend joins two years only if they were counted at the same number of
plots.

The years run from 2017 to the latest with a sheet, with any empty ones between, and the page opens
on the latest. An older survey isn't drawn, but an area can still be measured against it, and it can
be a selection's previous survey.

### More natives than last time

The Species tab says how many natives the selected plots held, and compares that with their
*previous survey*. That's the latest earlier year in which any of them has a sheet, built-in or
loaded, even if it's bare or there were too few for a verdict. Weeds and the undisturbed plots play
no part.

| When | It says |
|-|-|
| None of the plots was surveyed in the year on show. | It has neither the count nor the comparison. |
| There's no previous survey. | "This is their first survey." |
| The two years have just the same plots. | "That's 2 more natives than in 2024.", "That's 1 fewer native than in 2025." or "That's as many natives as in 2023." |
| They have only some plots in common. | "The 24 plots surveyed both times held 2 more natives than in 2020.", with "1 plot", "1 fewer native" or "as many natives as in" where they fit |
| They have no plot in common. | "None of them was surveyed in both 2019 and 2020." |

The count is of all the selected plots that were surveyed, so with only some in common, the
difference may not be what you'd get by subtracting two years' counts.

### Files of sheets

A file is CSV in UTF-8. Its heading is its first line that has anything in it, and names the columns
year, plot, species and cover_percent, once each and in any order. Other columns are ignored. Letter
case, surrounding spaces, quoting, line endings, a byte-order mark and rows of empty cells don't
matter. A plot's rows for one year make its sheet.

- **A row is one line,** so a note can't span lines, even in quotes. A line that leaves a quoted
  cell open is faulty, and the next is read afresh.
- **A row has to fit the heading.** It has no more cells, even empty ones, and nothing past the
  heading's last name. One that fits is read as it stands. So if a note column follows the cover,
  `2027,GP1,Jarrah,30,9` is a cover of 30.0 with a note of 9, though the crew may have meant 30.9.
- **The year** is from 2017 to 2040, and after the seeding if the ground is restored.
- **The plot** is on the plan, and **the species** is on the page's list by either of its names, in
  which ’ and ‘ are read as '. A file can't add plots or species.
- **The cover** is from 0.1 to 100, in digits with at most one decimal. So .5 is read, and 5.50, 5%
  and "5,5" are faulty.
- **A sheet** has a species once, and totals at most 100, so cover can't be layered above 100%, as
  it would be if a crew counted both a canopy and the ground under it. A bare plot has just one row,
  with no species and a cover of zero.

Each line is checked against the good lines above it, and one faulty line refuses the file. The page
counts them, and lists the first twenty with the first fault of each. It numbers lines as a text
editor would, with the empty ones. A bad heading, no sheets or another encoding refuses a file too.

### Loading and keeping sheets

A preview counts each year's new, replaced and unchanged sheets, and lists the scorecard's marks
that would change under the current targets. It doesn't say when those have been changed, so "No
mark changes." can hide a change by the team's own.

A loaded sheet replaces the whole of that plot's sheet for the year. The page moves to the file's
latest year, and keeps the selection and the targets.

The browser keeps loaded sheets, and the page counts those that are new or differ from the built-in
ones. If they can't be saved, they're still loaded until a reload, and the page warns of that. If a
saved sheet breaks the rules for a file, all of the saved sheets are left out, with a warning.

Tabs share their loaded sheets, and an open preview follows another tab's load. If it has missed
one, Load brings it up to date and asks again.

Remove loaded sheets asks first, and then restores the built-in ones. One sheet can't be removed by
itself, so if it's under a mistyped year, remove them all and load the rest again.

A crew can hand in either the restored plots or the undisturbed ones first. But a stand's sheets
can't be downloaded until a plot that's held against it has a sheet that year too, so downloading
each year before you remove the loaded sheets can miss them.

## What is proved, and what is only tested

`stet prove` proves the claims, and `stet test --scripts` runs the tests, which need Chromium.
`stet release --scripts` does both in full, and writes the site to site/dist.

The proofs run from the sheets to the figures and verdicts, and hold for any surveys and any
targets. They show that an answer is right, and not that there will always be one, since a number
that grew too large would stop the calculation. The numbers below are those of the rules that must
always hold.

| Subject | What is proved | What is only tested |
|-|-|-|
| Selections | An area, a treatment or the whole mine has just its restored plots, and adding or removing some leaves the rest alone. A selection counts as whole areas just when it is. Its sheets, its stands, which of those were surveyed, and whether it has enough plots are as described. | Tests check which plots a loop or a click catches, that each area's stand is its nearest, and the sentences that name the stands. |
| Figures | Rules 1 and 3 hold. So does rule 2, for a figure, the curve's comparison, the treatments and a verdict. Each figure is as described, and rounding never decides a target. A whole area has the figures that it's judged on, in whatever order it was picked. | Tests check that each treatment's counts go in its row, and that it's listed only with enough plots. |
| Counts of species | With all of the plots, the count is exactly the number found. With fewer, it's never more than that, and it's the true average or over it by at most 45 billionths of a species a plot. | The curve's points are compared with a slow model that tries every choice of plots. |
| Verdicts | Rules 4 and 5 hold, and each verdict is given just when its row is the first that fits. An area isn't Recovering if its gap hasn't shrunk since its baseline, or if it misses a native target and has come no closer to those. | Tests check the headline, and which gaps an explanation gives. |
| Tiles and trends | The right row of the tiles' table is chosen once there are figures, and the count on target is right. A trend has each year that has figures, once and in order, and knows which are partial. The timeline ends at the latest year with a sheet. | Tests check the tiles' words, which years the species trend joins, and what's said in place of a curve. |
| Last time | The previous survey is the right year, and it and the gain or loss keep rule 6. The gain or loss is exact, and so are the number of shared plots and whether there were others. A gain is never more than the natives found this time, nor a loss more than those found last time. | Tests check the sentence, which includes comparing with the year that was found. |
| Files | A row joins a file's sheets just when its year, its plot and its sheet allow it, and otherwise leaves them alone. A file that's accepted has every row that was read and no other, and as many rows as rule 8 asks. | Tests check splitting a file into lines and cells, reading its heading and its cells, that a good file isn't refused, and which lines are listed. Rule 10 is tried on every built-in year and on generated sheets. |
| Loading | The sheets after a load are as rule 7 says, and rule 9 holds. A preview's counts are right for each year that it lists. The count of loaded sheets is zero just when every sheet is the built-in one. Remove loaded sheets goes ahead only after a yes. | Tests check that a preview lists all of the file's years, and that the page loads the file that it previewed, changes nothing on a refusal or on Cancel, saves what it loads, and restores the built-in sheets. |

All that the page draws is only tested, and so is whether it gives the rules the right selection,
year and targets. Tests read back the figures, curves, bars, tables and every area's mark in every
year, against answers from a separate calculation in exact fractions. They also check when Field
sheets is offered, that the page scrolls to the year on show, that a tooltip keeps up with Play and
with other tabs, that a PDF has every mark and color, and that the scorecard fits A4 with up to 24
years.

What the browser has saved is checked as it's read. Which species are weeds, and each area's plots,
treatment and year of seeding, come from tables that are taken on trust.

## Where things are

The code is in site/src. The rules are in its folder rules/, which has the claims, and no vars or
views.

| In rules/ | What it has |
|-|-|
| mine, flora, surveys | These have the areas, stands and plots, the species, and the sheets. |
| pool, richness, figures, targets | These add sheets up, count species, work out the four figures, and measure a gap. |
| picks, cover, proofs/ | These define the figures from the sheets alone, for the claims to be stated in, and have lemmas. |
| area_survey, gap_change, verdicts | These decide whether an area can be judged, measure it against an earlier year, and give its verdict. |
| selection, sample, history | These have the picked plots, their sheets and stands in one year, and their figures over the years. |
| standing, last_time | These decide what the tiles hold to the targets, and compare with the previous survey. |
| sheet_file, batch, preview, records | These read a file, check and hold its sheets, say what loading it would change, and write the download. |

app.stet is the page, and views/ draws its parts. state.stet and lasso.stet have its state, and map/
has the plan's geometry. invented/ makes the built-in surveys from a fixed seed, and the page gets
them through archive.stet. The folder saved/, at the project's top, records the layout of what a
browser keeps.

A module's tests are beside it, in the .tests file of the same name. app.tests has those of the page
as a whole, and archive.tests opens it on other surveys. The tests share helpers.tests, which works
the page and reads it back, and rules/examples.tests, which builds sheets, surveys and files. At the
project's top, test/print.mjs prints the built page.

The page uses Stet's look, data table, tabs, dialog, toasts, tooltips and icons, and the file button
from uploads, though not its queue, since nothing is sent. A preview and a refusal are lists to read
from top to bottom, so they aren't data tables. It leaves extra/zoomable, whose drag would fight the
lasso, and widgets/shortcuts, since Escape is the only key. Plots are picked from a table and not
widgets/combobox, so that their cover can be read too. Stet has no part for charts here, so those
are plain SVG.
