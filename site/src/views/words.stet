// How figures and lists are written.

pub fn percent(tenths: Int) -> Text { "{points(tenths)}%" }

pub fn points(tenths: Int) -> Text { (F64(tenths) / 10.0).to_fixed(1) }

expect percent(5) == "0.5%" and percent(1000) == "100.0%"
