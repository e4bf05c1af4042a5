// Lengths as people write them. Inside the checker, they're whole microns.

pub table Unit | microns: Int | symbol: Str | places: Int {
  millimeter   | 1000         | "mm"        | 3
  inch         | 25_400       | "in"        | 4
}

pub fn nearest_micron(nanometers: Int) -> Int {
  nanometers.floor_div(1000) + Int(nanometers.floor_mod(1000) >= 500)
}

// The number alone, as in "2.5".
pub fn Unit.number(self, microns: Int) -> Text {
  text = (F64(microns) / F64(@microns)).to_fixed(@places).trim_end_chars("0").trim_suffix(".")
  if text == "-0" { "0" } else { text }
}

// The number and its unit, as in "2.5 mm".
pub fn Unit.length(self, microns: Int) -> Text { "{@number(microns)} {@symbol}" }

// The length to write in place of `microns`, so that it's rounded up and not to the nearest.
pub fn Unit.round_up(self, microns: Int) -> Int {
  scale = 10.pow(@places)
  steps = (microns * scale).ceil_div(@microns)

  // This drops less than a micron, which is under half of an inch's last place.
  (steps * @microns).floor_div(scale)
}

test "lengths are written without trailing zeros" {
  expect Unit.millimeter.length(-2500) == "-2.5 mm"
  expect Unit.millimeter.length(100_000) == "100 mm"
  expect Unit.millimeter.length(0) == "0 mm"
  expect Unit.inch.length(3175) == "0.125 in"
  expect Unit.inch.length(-1) == "0 in"
}

test "a length that's rounded up is written as the next 0.0001 in, or as it is in millimeters" {
  // The pattern repeats every 127 microns, which is 0.005 in.
  for start in [0, 25_400, 100_000_000] {
    for microns in start..=start + 254 {
      written = Unit.inch.number(Unit.inch.round_up(microns)).to_float() else panic("a number")
      steps = (written * 10_000.0).round().to_int() else panic("a finite number")
      expect (steps - 1) * 254 < microns * 100 <= steps * 254
      expect Unit.millimeter.round_up(microns) == microns
    }
  }
}
