// A verdict always has a shape as well as a color.
import icons { Icon }
import ../rules/verdicts { Verdict }

pub view Mark(verdict: Verdict) {
  <span class="mark is-{verdict.name}">
    match verdict {
      :meets => <Icon name={icons.check}/>
      :recovering => <Icon name={icons.arrow_up_right}/>
      :stalled => <Icon name={icons.equal}/>
      :slipping => <Icon name={icons.arrow_down}/>
      :too_few_plots => <Icon name={icons.ellipsis}/>
      :not_surveyed => <Icon name={icons.minus}/>
    }
  </span>
}
