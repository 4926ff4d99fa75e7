# Mine Land Recovery

A dashboard for a team that has to show that native plants are returning to a closed mine. It holds
eight restored areas against the nearest undisturbed bush over ten years, and corrects species
counts for how much surveying was done. The species are real. The mine and its surveys are invented.

It's a web page with no server, written in Stet. Stet's pages are experimental, and this one has
been tried only in Chromium.

    stet run --watch    # serves it, and needs Node 22.15 or later
    stet test           # runs the tests, some of them in Chromium
    stet prove          # proves the claims
    stet release        # writes the site to site/dist

## Using it

- **Draw a loop** around plots on the site plan, or click a plot, an area or a soil treatment. The
  species curve, likeness, native cover and weed cover follow as you draw. Shift adds plots, or
  removes them if they're all selected already. Escape drops a lasso, and then the selection.
- **Pick a year,** or press Play. Each area's label shows whether it meets the targets or has stalled.
- **The tables** give every verdict by year, compare the treatments, and list the selection's
  species. Click a species to find it on the plan.
- **Targets** tries other targets, which the browser remembers. **Field sheets** downloads the data
  behind the figures, and **Method** says how each is worked out.

The keyboard can select areas and treatments. Single plots need a pointer.

## The rules that it keeps

These are proved for any surveys and any targets, not just the ones on the page.

- **A species counts once in a selection.** It's in the selection's set of species just when some
  plot holds it. The count at any number of plots is never more than the number of species found,
  and with all of the plots it's exactly that.
- **Richness is compared only at equal numbers of plots.** Both sides are counted at the smaller
  side's number, or at fewer if you ask. The treatments are all counted at one number.
- **The Native species figure is the true share, rounded down to a tenth of a point.** That's the
  share of the two average counts, over every way of picking as many plots as both sides have. It's
  0% if the reference has no natives.
- **An area exactly on its species target meets that target,** and one below it, by however little,
  doesn't.
- **An area never passes on a year it wasn't surveyed.** It passes just when that year's sheets meet
  all four targets, with at least five of its own plots and five of its reference's.
- **Weeds never count toward native targets.** Adding, removing or changing weeds on any sheet leaves
  native richness, likeness and native cover as they were.
- An undisturbed plot can never be selected as restored ground.

These are only tested:

- That the points along the species curve, and the counts that are printed, are the right averages.
  They're compared with a slow model that tries every choice of plots.
- The value of likeness, which is proved only to be from 0% to 100%.
- When an area has stalled, which stand is nearest, and which plots a lasso catches.
- All that the page draws, and that it gives the rules the right sheets. Page tests read back the
  figures, curves, bars and tables, against answers from a separate calculation in exact fractions.

Which species are weeds is a table, and is taken on trust.

## What was decided here

The brief leaves these open, and a real team would want to set its own.

- **The targets** are 70% of the reference's native species, 50% likeness (Bray–Curtis, on mean
  native cover), 45% native cover, and at most 10% weed cover. Figures are rounded against the area,
  to a tenth of a point. Each is exact until then. The curve and the printed counts of species are
  worked out to nine decimal places, and no figure or verdict rests on them.
- **An area has stalled** if it closes less than 5% of its gap to the targets a year, measured from
  the latest survey that's at least three years old and large enough to judge.
- **Only a whole area gets a verdict,** so nobody can pass one by lassoing its best plots. A partial
  survey counts if it has five plots.
- **A selection that spans areas** is held against the nearest stands of those that were surveyed,
  pooled together. Pooling different ground raises richness, so it can look better than its parts.

## The code

In site/src, rules/ has the measures, the verdicts and their claims, with no vars or views.
invented/ makes the surveys from a fixed seed, map/ has the plan's geometry, state.stet and
lasso.stet have the state, and views/ draws it.

It uses Stet's look, data table, tabs, dialog, toasts, tooltips and icons. It leaves extra/zoomable,
whose drag would fight the lasso, and widgets/shortcuts, since Escape is the only key. Stet has no
part for charts here, so those are plain SVG.
