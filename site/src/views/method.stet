import icons { Icon }
import widgets/dialog
import ../rules/area_survey { fewest_plots }
import ../rules/batch { final_year }
import ../rules/gap_change { baseline_years }
import ../rules/mine { first_year }
import ../rules/verdicts { most_pace_years, slowest_pace, smallest_slip }
import ./words

const example_file = """
  year,plot,species,cover_percent
  2027,WP1,Jarrah,32.5
  2027,WP1,Corymbia calophylla,10
  2027,WP2,,0
  """

pub view MethodButton() {
  var is_open = false

  <button class="ghost" on.click={@is_open = true}><Icon name={icons.book_open}/>"Method"</button>
  if @is_open {
    <dialog.Sheet side={:right} aria-label="How recovery is measured" on.close={@is_open = false}>
      <header>
        <h2>"How recovery is measured"</h2>
        <button class="ghost icon" aria-label="Close" on.click={@is_open = false}>
          <Icon name={icons.x}/>
        </button>
      </header>
      <Method/>
    </dialog.Sheet>
  }
}

view Method() {
  <dl>
    <dt>"The surveys"</dt>
    <dd>
      "Each spring, a crew lists the plants in fixed 10 m plots, and how much ground each covers. "
      "An area is held against the nearest undisturbed stand, in the same year. "
      "The species are real, but the mine and its built-in surveys are invented."
    </dd>
    <dt>"Native species"</dt>
    <dd>
      "More plots turn up more species, so the larger survey is cut down to the smaller's size. "
      "The curve is the average count over every way of picking that many plots, which is called "
      "rarefaction. A species counts once, however many plots hold it."
    </dd>
    <dt>"More natives than last time"</dt>
    <dd>
      "The Species tab compares the selection's natives with its previous survey, which is the "
      "latest earlier year in which any of the selected plots was surveyed, on built-in or loaded "
      "sheets. It compares only the plots surveyed both times. If either year had others, the "
      "sentence says how many plots it compares, and its difference may not be what you'd get by "
      "subtracting the two counts. With no plot in common, there's no comparison."
    </dd>
    <dt>"Likeness"</dt>
    <dd>
      "The share of native cover that the two sides have in common, species by species "
      "(Bray–Curtis similarity). It uses the average plot, and tends to read low for just a few."
    </dd>
    <dt>"Native cover and weed cover"</dt>
    <dd>"The average over the surveyed plots. Weeds count toward weed cover, and nothing else."</dd>
    <dt>"Too few plots"</dt>
    <dd>
      "An area is judged only in a year when more than half of its plots were surveyed, with at "
      "least {fewest_plots} plots on each side. Progress is never measured from a smaller survey."
    </dd>
    <dt>"Meets targets"</dt>
    <dd>
      "All four targets are met in that year's own survey. Figures are rounded against the area."
    </dd>
    <dt>"On target"</dt>
    <dd>
      "Only a whole area is held to a target, since pooling ground raises its count of species. "
      "For several whole areas, a tile counts those that can be judged and whose own figure meets "
      "the target. Any other selection has just its figures."
    </dd>
    <dt>"Slipping"</dt>
    <dd>
      "An area's gap is the percentage points by which it misses its targets, added up. "
      "One that misses is slipping if that gap, or its gap to the three native targets, has grown "
      "by {words.points(smallest_slip)} points or more since it was last judged, however long ago. "
      "Both years' species are counted at the same number of plots."
    </dd>
    <dt>"Stalled"</dt>
    <dd>
      "Any other area that misses has stalled if it has closed less than {slowest_pace}% of its "
      "gap a year, since the latest survey that's at least {baseline_years} years old and large "
      "enough to judge. At most {most_pace_years} years are counted, and the pace doesn't compound. "
      "If it misses a native target, its gap to those three has to close as fast, without the "
      "weeds. Here too, species are counted at one number of plots."
    </dd>
    <dt>"Recovering"</dt>
    <dd>"It misses a target, but isn't slipping, and hasn't stalled or is too new to tell."</dd>
    <dt>"Loading sheets"</dt>
    <dd>
      "Load sheets takes a CSV file in UTF-8, such as Field sheets downloads. Line 1 names the "
      "columns year, plot, species and cover_percent, in any order, and others are ignored. "
      "A row is one line, and a plot's rows for one year make its sheet. Here WP1 has two species, "
      "and WP2 is bare."
      <pre>{example_file}</pre>
    </dd>
    <dd>
      "The year is from {first_year} to {final_year}, and after seeding for restored ground. The "
      "plot is any on the plan. The species is one that this page knows, by its Latin or common "
      "name, and is on a sheet only once. Cover is from 0.1 to 100, with at most one decimal, and a "
      "sheet totals at most 100. A bare plot has just one row, with no species and a cover of zero."
    </dd>
    <dd>
      "One faulty line refuses the whole file. Otherwise you see which marks would change before "
      "you load it. A sheet replaces the whole of that plot's sheet for the year. Loaded sheets are "
      "kept in this browser alone, until you remove them."
    </dd>
  </dl>
}
