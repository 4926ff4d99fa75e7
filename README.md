# Mine Land Recovery

A dashboard for a team that has to show that native plants are returning to a closed mine. It holds
eight restored areas against the nearest undisturbed bush year by year, and corrects species
counts for how much surveying was done. The species are real. The mine and its ten years of surveys
are invented, and a team can load more.

It's a web page with no server, written in Stet. Stet's pages are experimental, and this one has
been tried only in Chromium.

    stet run --watch    # serves it, and needs Node 22.15 or later
    stet test           # runs the tests, the page's in Chromium, and with --scripts prints it too
    stet prove          # proves the claims
    stet release        # writes the site to site/dist

## What the marks may say

A team reports these marks to a regulator, so the owner has set these rules.

1. **A verdict needs most of the area.** An area is judged only in a year when more than half of its
   plots were surveyed, as well as five on each side. A stand needs only five. Otherwise, if any
   were surveyed, it has Too few plots, its tiles say so, and no other year's verdict is measured
   from that one. That's about verdicts alone, so it can still be the Species tab's previous survey.
2. **Only a whole area is held to a target.** Its tiles read "on target", "short" or "over". For
   exactly two or more whole areas, each tile reads like "1 of 2 areas on target", counting those
   that can be judged that year and whose own figure meets it. Other selections get none of these
   words. "Too few plots", or a dash where there are no figures, comes before all of this.
3. **Going backward is Slipping.** An area that misses its targets is Slipping if its gap, or its gap
   to the three native targets, has grown by 5.0 points or more since it was last judged, however
   long ago. That comes before Stalled and Recovering. A first survey that misses is Recovering.
4. **The pace stops at ten years,** and doesn't compound, so an area that has halved both gaps hasn't
   Stalled. Its natives have to keep pace without the weeds.
5. **A selection isn't saved, and has no Undo.**

These must always hold:

- An area never passes, or counts as on target in a tile, in a year when half or more of its plots
  weren't surveyed.
- An area that misses its targets, and has fallen 5.0 points or more further from the native ones
  since it was last judged, is Slipping, whatever its weeds have done.

The owner has accepted that small losses never add up to Slipping, that a zero gap can't be halved,
that every trend shades its target, and that a treatment needs only five plots. Two limits remain:

- **Two years that a verdict compares may have different plots.** Species are counted at equal
  numbers, but visiting other plots can still look like progress, or like a slip.
- **The Treatments table pools its areas.** Pooling different ground raises richness, so a treatment
  can look better there than any of its areas does.

## More natives than last time?

The **Species** tab says how many natives the selected plots held in the year on show, and compares
that with their *previous survey*. That's the latest earlier year in which any of them has a sheet,
built-in or loaded, even a bare one. Weeds and the undisturbed plots play no part.

| When | It says |
|-|-|
| Both years have just the same plots | "That's 2 more natives than in 2024.", "That's 1 fewer native than in 2025." or "That's as many natives as in 2023." |
| They have only some plots in common | "The 24 plots surveyed both times held 2 more natives than in 2020.", with "1 plot", "1 fewer native" or "as many natives as in" where they fit |
| They have no plot in common | "None of them was surveyed in both 2019 and 2020." |
| There's no previous survey | "This is their first survey." |
| None of the plots was surveyed in the year on show | Neither the count nor the comparison |

The count is of all the selected plots that were surveyed, so in the second row the difference may
not be what you'd get by subtracting two years' counts.

These must always hold:

- The sentence never names a year in which none of the selected plots was surveyed.
- It compares two years only at equal numbers of plots.
- A plot that was surveyed in only one of two years never counts toward the gain or loss between
  them.

## Loading the crew's sheets

**Load sheets** takes a CSV file in UTF-8, such as Field sheets downloads.

1. **The file.** Line 1 names the columns year, plot, species and cover_percent, once each and in
   any order, and others are ignored. Letter case, surrounding spaces, quoting, line endings, a
   byte-order mark and rows of empty cells don't matter. A row is one line, so a line that leaves
   a quoted cell open is faulty, and the next is read afresh. A plot's rows for one year make its
   sheet.
2. **A row** has a year from 2017 to 2040, and after the seeding if the ground is restored. It has a
   plot on the plan, a species on the list by either name, and a cover from 0.1 to 100 with at most
   one decimal. A sheet has a species once, and totals at most 100. A bare plot has just one row,
   with no species and a cover of zero. A row has no more cells than the heading, even empty ones,
   and nothing past the heading's last name. In a species' name, ’ and ‘ are read as '.
3. **One faulty line refuses the file.** Each is checked against the good lines above it. The page
   counts them and lists the first twenty. A bad heading, no sheets or another encoding refuses it
   too.
4. **A preview comes first.** It counts each year's new, replaced and unchanged sheets, and lists
   every scorecard mark that would change under the current targets.
5. **A sheet replaces the whole of that plot's sheet for the year.** The page moves to the file's
   latest year, and keeps the selection and the targets.
6. **The years run from 2017 to the latest with a sheet,** with any empty ones between, and the page
   opens on the latest. The timeline and the scorecard bring the year on show into view.
7. **The browser keeps loaded sheets,** or the page says that it couldn't. The page counts those
   that are new or differ from the built-in ones. **Remove loaded sheets** asks, and then restores
   those.
8. **Restored plots can be handed in before the undisturbed ones.** Field sheets is offered whenever
   a selected plot has a sheet that year. Where only the undisturbed sheets are missing, the tiles
   have dashes, and the page says "There's no curve until the undisturbed plots are surveyed too."
9. **A selection is "against" only the stands that have a sheet that year.** Any others that it's
   held against are named next, as in "Creek forest wasn't surveyed." A trend's dot is hollow if any
   plot was missed, in the selection or in any stand that it's held against that year.

These must always hold:

- A load is all or nothing. Afterward, each of the file's sheets is exactly as written, and every
  other is as before. A refused or canceled file changes nothing.
- In a file that loads, every line below the heading, unless its cells are all empty, is one row of
  its sheets.
- The marks that a load changes are exactly those that its preview listed.
- Loading a fresh Field sheets download changes no sheet.

These are its limits:

- **A file can't add plots or species.**
- **Cover can't be layered above 100%,** as it would be if a crew counted both a canopy and the
  ground under it.
- **A note can't span lines,** even in quotes.
- **A row that fits the heading is read as it stands.** If a note column follows the cover,
  `2027,GP1,Jarrah,30,9` is a cover of 30.0 with a note of 9, though the crew may have meant 30.9.
- **A preview doesn't say when it goes by changed targets.** So "No mark changes." can hide a change
  by the team's own.
- **One loaded sheet can't be removed by itself.** If it's under a mistyped year, remove them all
  and load the rest again.
- **Undisturbed sheets that are handed in first can't be downloaded** until a plot that's held
  against their stand has a sheet that year too. So downloading each year before Remove loaded
  sheets can miss them.

## Using it

- **Draw a loop** around plots on the site plan, or click a plot, an area or a soil treatment. The
  species curve, likeness, native cover and weed cover follow as you draw. Shift adds plots, or
  removes them if they're all selected already. Escape drops a lasso, and then the selection. A loop
  can't begin on an area's label, which is a button.
- **Pick a year,** or press Play. Each area's label shows its verdict for that year, and a plot's
  tooltip follows it.
- **The tables** give every verdict by year, compare the treatments, and list the selection's
  species. Click a species to find it on the plan.
- **Targets** tries other targets, which the browser remembers. **Field sheets** downloads the data
  behind the figures, and **Method** says how each is worked out.
- **A printout** has every mark and the legend's colors, even with background graphics off, and the
  scorecard has every year.

Without a pointer, the **Plots** table gives each plot's cover, and selects it with Enter. Shift and
Enter adds or removes a plot, an area or a treatment.

## The rules that it keeps

These are proved for any surveys and any targets, not just the ones on the page.

**Which sheets count**

- **A selection has that year's sheet for each of its surveyed plots, once,** and no others. It's
  held against that year's sheets from those plots' reference stands, each stand once. If one of
  those stands wasn't surveyed, the figures rest on the other stands alone. A stand counts as a
  source just when it's one of them and has a sheet that year.
- Selecting an area, a treatment or the whole mine gives just its plots, and adding or removing
  plots leaves the rest alone. An undisturbed plot can never be selected as restored ground.
- **A whole area has the figures that it's judged on,** in whatever order its plots were picked. A
  selection counts as an area just when it has all of that area's plots and no others, and as
  several just when it has all of theirs and no others.
- A selection's history, which its trends are drawn from, has each year that has figures, once and
  in order. A year is marked as partial just when a plot was missed, in the selection or in a stand
  that it's held against that year.
- A selection has *enough plots* just when five of its own were surveyed, and five in each stand
  that it's held against.

**The figures**

- **A species counts once in a selection,** however many of its plots hold it. With all of the plots,
  the count of natives is exactly the number found.
- With fewer plots, the count is the average over every way of picking that many, and is never more
  than the number found. Rounding can only raise it, by at most 45 billionths of a species a plot.
- **Richness is compared only at equal numbers of plots.** Both sides are counted at the smaller
  side's number, or at fewer if you ask. Several pairs, such as the treatments and their references,
  are all counted at the smallest side of any, each from its own plots.
- **Native species is the true share** of the two average counts, at as many plots as both sides
  have, rounded down to a tenth of a point. It's 0% if the reference has no natives.
- **Likeness is the true Bray–Curtis similarity** of the two sides' mean native cover, rounded down.
  It's 0% if neither side has natives.
- **Native cover and weed cover are the means of the restored sheets.** Native cover is rounded
  down, and weed cover up.
- **Weeds never count toward native targets.** Adding, removing or changing weeds on any sheet leaves
  native richness, likeness and native cover as they were.

**Last time**

- **The previous survey is the latest earlier year in which a selected plot has a sheet,** so it's
  never a year in which none was surveyed. There's none just when there's no such year.
- **The gain or loss is exactly the difference in the natives found in the selected plots that have
  a sheet in both years,** so no other plot counts toward it. The number of those plots is right,
  and so is whether either year had others. A gain is never more than the natives found this time,
  nor a loss more than those found last time.

**The verdicts**

- **An area never passes on a year it wasn't surveyed.** It passes just when that year's sheets meet
  all four targets, and it *can be judged*: more than half of its own plots were surveyed, at least
  five of them, and five of its reference's.
- **An area exactly on a target meets that target,** and one that misses it, by however little,
  doesn't.
- It's *Not surveyed* just when none of its plots has a sheet that year. It has *Too few plots* just
  when some have, but it can't be judged.
- Its *gap* is the points by which its four rounded figures miss their targets, added up. Its
  *baseline* is the latest year, at least three years back, in which it can be judged.
- **Progress and slips are measured at equal numbers of plots.** In the two gaps that are compared,
  species are counted at the smallest side of either year.
- **An area that misses is *Slipping*** just when its gap, or its gap to the three native targets, has
  grown by 5.0 points or more since the latest earlier year in which it can be judged. So clearing
  weeds can't hide such a fall in the natives.
- **Any other that misses has *Stalled*** if it has closed none of its baseline's gap, or less than 5%
  for each year since, up to ten. If it misses a native target, the same goes for its gap to those
  three alone. Otherwise, or with no baseline yet, it's *Recovering*. One that has halved both gaps
  hasn't Stalled, though a gap that was zero can't be halved.
- So one whose gap hasn't shrunk since its baseline is never called Recovering. Nor is one that
  misses a native target and has come no closer to them since, **whatever its weeds have done.**

**The tiles**

- A selection has *too few plots* just when it doesn't have enough, or is one area that can't be
  judged. Otherwise **it's held to the targets just when it's made of whole areas,** and then by
  each area's own figures.
- Among several areas, the count on target is of those that can be judged and whose own figure meets
  that target, out of all that are selected.
- **An area never passes, or counts as on target, when half or more of its plots were missed.**

**Loading sheets**

- A row joins a file's sheets just when its year is from 2017 to 2040 and after any seeding, its
  plot is on the plan, and its sheet has room: no species twice, at most 100% in all, and one row
  if it's bare. A row that's refused leaves them as they were, for the next to be checked against.
- **A file is all or nothing.** If it's accepted, its sheets have every row that was read from it,
  and no other.
- **No line of a file is lost.** If it's accepted, its sheets have as many rows as it has lines
  below the heading, not counting those whose cells are all empty. Splitting the text into lines and
  a line into cells, and what those cells say, are only tested.
- **After a load, each of the file's sheets is as written, and every other is as before.**
- **The preview has a mark just when the load changes its verdict,** for any area and any year, with
  the old verdict and the new. For each year that it lists, its counts of new, replaced and
  unchanged sheets are right. That it lists all of the file's years is only tested.
- The count of loaded sheets is zero just when every sheet is the built-in one.
- The timeline ends at the latest year that has a sheet.
- **Remove loaded sheets** goes ahead only after a yes. That it then restores the built-in sheets
  is only tested.

### Where the proofs stop

The proofs run from the field sheets to the figures and verdicts, in site/src/rules. They show that
an answer is right, and not that there will always be one. A number that grew too large would stop
the calculation, and not give a wrong figure.

What the browser has saved is checked as it's read. If a target isn't from 0% to 100%, the team's
targets are used. If a sheet breaks the file's rules, all of the saved sheets are left out, with a
warning.

These are only tested:

- All that the page draws, and that it gives the rules the right selection, year and targets. That
  includes putting each treatment's counts in its row, listing a treatment only with enough plots,
  the words on the tiles and in the headline, and which gaps an explanation gives. Page tests read
  back figures, curves, bars, tables and every area's mark in every year, against answers from a
  separate calculation in exact fractions.
- Putting the comparison with last time into words, which includes giving it the previous survey's
  year.
- When Field sheets is offered, what's said in place of a curve, and the sentences that name the
  stands.
- That a printout has every mark and color, which is read back from a PDF, and that the scorecard
  fits A4 with up to 24 years.
- That a tooltip keeps up with Play and with another tab's changes.
- That the species trend joins two years only if they were counted at the same number of plots.
- Turning the proved counts into the curve's points. They're compared with a slow model that tries
  every choice of plots.
- That the Field sheets download reads back as the sheets behind the figures, so that **loading a
  fresh one changes no sheet.** That's tried on every built-in year, and on generated sheets.
- Reading a file's lines, heading and cells, that a good file isn't refused, and which lines are
  listed as faulty.
- That the page loads the file that it previewed, changes nothing on a refusal or on Cancel, saves
  what it loads, and scrolls to the year on show.
- Which plots a lasso or a click catches, and that each area's reference is its nearest stand.

Which species are weeds, and each area's plots, treatment and year of seeding, come from tables that
are taken on trust.

## What was decided here

The brief leaves these open, and a real team would want to set its own.

- **The targets** are 70% of the reference's native species, 50% likeness (Bray–Curtis, on mean
  native cover), 45% native cover, and at most 10% weed cover. Figures are rounded against the area,
  to a tenth of a point. Each is exact until then. The curve and the printed counts of species are
  worked out to nine decimal places, and no figure or verdict rests on them.
- **An area has stalled** if it closes less than 5% of its gap to the targets a year, measured from
  the latest survey that's at least three years old and large enough to judge.
- **Only a whole area gets a verdict,** so nobody can pass one by lassoing its best plots.
- **A selection that spans areas** is compared with the nearest stands of those that were surveyed,
  pooled together. That gives its figures. A tile's count of areas goes by each area's own stand,
  and is green only when all of them are on target.
- **The trends begin in 2017,** as the timeline does. An older survey isn't drawn there, but an area
  can still be measured against it, and it can be a selection's previous survey.

The owner has accepted these, about loading sheets.

- **A cover is digits with at most one decimal,** so .5 is read, and 5.50, 5% and "5,5" are faulty.
  A line is listed with its first fault.
- **Lines are numbered as a text editor would,** with the empty ones. Empty rows above the heading
  are skipped.
- **Sheets that the browser can't save are still loaded,** until a reload, and the page warns of
  that.
- **Tabs share their loaded sheets.** An open preview follows another tab's load. If it has missed
  one, Load brings it up to date and asks again.

## The code

In site/src, rules/ has the measures, the verdicts and their claims, with no vars or views. There,
picks.stet and cover.stet define the figures from the sheets alone, for the claims to be stated in.
sheet_file.stet reads a file into a `Batch`, and preview.stet says what that would change.
last_time.stet compares a selection's natives with its previous survey.
invented/ makes the built-in surveys from a fixed seed, and the page gets them through archive.stet.
map/ has the plan's geometry, state.stet and lasso.stet have the state, and views/ draws it.
test/print.mjs prints the built page.

It uses Stet's look, data table, tabs, dialog, toasts, tooltips and icons, and the file button from
uploads, though not its queue, since nothing is sent. A preview and a refusal are lists to read from
top to bottom, so they aren't data tables. It leaves extra/zoomable, whose drag would fight the
lasso, and widgets/shortcuts, since Escape is the only key. Plots are picked from a table and not
widgets/combobox, so that their cover can be read too. Stet has no part for charts here, so those
are plain SVG.
