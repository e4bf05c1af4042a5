// Lengths as people write them. Inside the checker, they're whole microns.

pub table Unit | microns: Int | symbol: Str | places: Int {
  millimeter   | 1000         | "mm"        | 3
  inch         | 25_400       | "in"        | 4
}

// The number alone, as in "2.5".
pub fn Unit.number(self, microns: Int) -> Text {
  text = (F64(microns) / F64(@microns)).to_fixed(@places).trim_end_chars("0").trim_suffix(".")
  if text == "-0" { "0" } else { text }
}

// The number and its unit, as in "2.5 mm".
pub fn Unit.length(self, microns: Int) -> Text { "{@number(microns)} {@symbol}" }

test "lengths are written without trailing zeros" {
  expect Unit.millimeter.length(-2500) == "-2.5 mm"
  expect Unit.millimeter.length(100_000) == "100 mm"
  expect Unit.millimeter.length(0) == "0 mm"
  expect Unit.inch.length(3175) == "0.125 in"
  expect Unit.inch.length(-1) == "0 in"
}
