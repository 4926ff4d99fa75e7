# Mine Land Recovery

A dashboard for a team that has to show that native plants are returning to a closed mine. It holds
eight restored areas against the nearest undisturbed bush over ten years, and corrects species
counts for how much surveying was done. The species are real. The mine and its surveys are invented.

It's a web page with no server, written in Stet. Stet's pages are experimental, and this one has
been tried only in Chromium.

    stet run --watch    # serves it, and needs Node 22.15 or later
    stet test           # runs the tests, some of them in Chromium
    stet prove          # proves the claims
    stet release        # writes the site to site/dist

## Questions for the owner

The brief doesn't settle these, and the claims permit each. Answer them before anyone reports from
real surveys.

1. **Should five plots be enough to pass a large area?** They are now, so a crew could pass one by
   visiting its best five. West pit passes in 2020 on 6 of its 14. Visiting different plots in two
   years can also look like progress. The alternative is to ask for most of an area's plots, and to
   measure progress only on those that both years have.
2. **Should pooled areas be called "on target"?** Pooling different ground raises richness. Stored
   topsoil's species are on target in 2022 at 76.3%, though its two areas have 69.1% and 65.4%. The
   Treatments table ranks by pooled counts too. The alternative is to average the areas' own figures.
3. **Should an area be Recovering when it has just got worse?** With no baseline yet it always is,
   even if it lost all its natives. With one, the years between are ignored, so Ore pad is Recovering
   in 2023, when its gap went from 9.5 to 18.2 in a year. The alternatives are a verdict of "Too soon
   to tell", and a mark for a fall since the last survey.
4. **Should the pace compound?** It doesn't, so twenty years after its baseline an area that has
   closed 99% of its gap has Stalled. Ten years of surveys can't reach that. Compounded, it would
   need 64%, and 14.3% in three years where it now needs 15%.
5. **Should a selection outlast a reload, or have Undo?** Only the targets are saved now.

## Using it

- **Draw a loop** around plots on the site plan, or click a plot, an area or a soil treatment. The
  species curve, likeness, native cover and weed cover follow as you draw. Shift adds plots, or
  removes them if they're all selected already. Escape drops a lasso, and then the selection. A loop
  can't begin on an area's label, which is a button.
- **Pick a year,** or press Play. Each area's label shows whether it meets the targets or has stalled.
- **The tables** give every verdict by year, compare the treatments, and list the selection's
  species. Click a species to find it on the plan.
- **Targets** tries other targets, which the browser remembers. **Field sheets** downloads the data
  behind the figures, and **Method** says how each is worked out.

Without a pointer, the **Plots** table gives each plot's cover, and selects it with Enter. Shift and
Enter adds or removes a plot, an area or a treatment.

## The rules that it keeps

These are proved for any surveys and any targets, not just the ones on the page.

**Which sheets count**

- **A selection has that year's sheet for each of its surveyed plots, once,** and no others. It's
  held against that year's sheets from those plots' reference stands, each stand once.
- Selecting an area, a treatment or the whole mine gives just its plots, and adding or removing
  plots leaves the rest alone. An undisturbed plot can never be selected as restored ground.
- **A whole area has the figures that it's judged on,** in whatever order its plots were picked. A
  selection counts as an area just when it has all of that area's plots and no others.
- A selection's history has each year that has figures, once and in order, and marks the years
  when a plot was missed.
- A selection has *enough plots* just when five of its own were surveyed, and five in each stand
  that it's held against.

**The figures**

- **A species counts once in a selection.** It's in the selection's set of species just when some
  plot holds it. The count of natives at any number of plots is never more than the number found,
  and with all of the plots it's exactly that.
- That count is the average over every way of picking so many plots. It's never under the true
  average, and is over by at most 45 billionths of a species for each plot.
- **Richness is compared only at equal numbers of plots.** Both sides are counted at the smaller
  side's number, or at fewer if you ask. Several pairs, such as the treatments and their references,
  are all counted at the smallest side of any, each from its own plots.
- **Native species is the true share** of the two average counts, at as many plots as both sides
  have, rounded down to a tenth of a point. It's 0% if the reference has no natives.
- **Likeness is the true Bray–Curtis similarity** of the two sides' mean native cover, rounded down.
  It's 0% if neither side has natives.
- **Native cover and weed cover are the means of the restored sheets.** Native cover is rounded
  down, and weed cover up.
- **Weeds never count toward native targets.** Adding, removing or changing weeds on any sheet leaves
  native richness, likeness and native cover as they were.

**The verdicts**

- **An area never passes on a year it wasn't surveyed.** It passes just when that year's sheets meet
  all four targets, with at least five of its own plots and five of its reference's.
- **An area exactly on a target meets that target,** and one that misses it, by however little,
  doesn't.
- It's *Not surveyed* just when none of its plots has a sheet that year. It has *Too few plots* just
  when some have, but either side has fewer than five.
- Its *gap* is the points by which its four rounded figures miss their targets, added up. Its
  *baseline* is the latest year, at least three years back, that has five plots on each side.
- **Progress is measured at equal numbers of plots.** In the two gaps that are compared, species are
  counted at the smallest side of either year.
- **An area that misses has *Stalled*** if it has closed none of its baseline's gap, or less than 5%
  for each year since. If it misses a native target, the same goes for its gap to those three
  alone. Otherwise, or with no baseline yet, it's *Recovering*.
- So one whose gap hasn't shrunk since its baseline is never called Recovering. Nor is one that
  misses a native target and has come no closer to them since, **whatever its weeds have done.**

### Where the proofs stop

They run from the field sheets to the figures and verdicts, in site/src/rules, and cover only the
calls that return. Overflow is checked as the page runs, and would panic and not give a wrong
figure. Saved targets are checked as they're read, and the team's are used if one isn't from 0% to
100%.

These are only tested:

- All that the page draws, and that it gives the rules the right selection, year and targets. That
  includes putting each treatment's counts in its row, and that a tile says "on target", or a
  treatment is listed, only with enough plots. Page tests read back figures, curves, bars, tables
  and every area's mark in every year, against answers from a separate calculation in exact
  fractions.
- That the species trend joins two years only if they were counted at the same number of plots.
- Turning the proved counts into the curve's points. They're compared with a slow model that tries
  every choice of plots.
- That the Field sheets download reads back as the sheets behind the figures.
- Which plots a lasso or a click catches, and that each area's reference is its nearest stand.

Which species are weeds, and which treatment each area had, are tables, and are taken on trust.

## What was decided here

The brief leaves these open, and a real team would want to set its own.

- **The targets** are 70% of the reference's native species, 50% likeness (Bray–Curtis, on mean
  native cover), 45% native cover, and at most 10% weed cover. Figures are rounded against the area,
  to a tenth of a point. Each is exact until then. The curve and the printed counts of species are
  worked out to nine decimal places, and no figure or verdict rests on them.
- **An area has stalled** if it closes less than 5% of its gap to the targets a year, measured from
  the latest survey that's at least three years old and large enough to judge. Its natives have to keep
  that pace without counting the weeds.
- **Only a whole area gets a verdict,** so nobody can pass one by lassoing its best plots. A partial
  survey counts if it has five plots.
- **A selection that spans areas** is held against the nearest stands of those that were surveyed,
  pooled together.

## The code

In site/src, rules/ has the measures, the verdicts and their claims, with no vars or views. There,
picks.stet and cover.stet define the figures from the sheets alone, for the claims to be stated in.
invented/ makes the surveys from a fixed seed, and the page gets them through archive.stet. map/ has
the plan's geometry, state.stet and lasso.stet have the state, and views/ draws it.

It uses Stet's look, data table, tabs, dialog, toasts, tooltips and icons. It leaves extra/zoomable,
whose drag would fight the lasso, and widgets/shortcuts, since Escape is the only key. Plots are
picked from a table and not widgets/combobox, so that their cover can be read too. Stet has no part
for charts here, so those are plain SVG.
