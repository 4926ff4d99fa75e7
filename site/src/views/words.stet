// How figures and lists are written.
import ../rules/figures { Measure }
import ../rules/richness
import ../rules/targets { Targets }

pub fn percent(tenths: Int) -> Text { "{points(tenths)}%" }

pub fn points(tenths: Int) -> Text { (F64(tenths) / 10.0).to_fixed(1) }

pub fn species(billionths: Int) -> Text { richness.as_species(billionths).to_fixed(1) }

pub fn target(measure: Measure, targets: Targets) -> Text {
  sign = if measure.is_ceiling { "≤" } else { "≥" }
  "{sign} {targets.get(measure)}%"
}

pub fn listed(names: [Text]) -> Text {
  if names.size <= 2 { return names.join(" and ") }
  "{names[..names.size - 1].join(", ")} and {names[names.size - 1]}"
}

expect listed(["a"]) == "a" and listed(["a", "b", "c"]) == "a, b and c"
expect percent(5) == "0.5%" and percent(1000) == "100.0%"
