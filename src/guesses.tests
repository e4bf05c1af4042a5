import ./gcode { Reader, route }
import ./options { Options }
import ./setup { from_options, with_tools }

test "loading a job's only cutter leaves a known height known" {
  expect route("G28\nG0 Z9\nT1 M6\nG91 G1 Z-1").ends_with("; fast 0,0,9; 0,0,8")
}

// A line that may leave the tip's height unknown, say what it is, or move from it.
table HeightLine  | code: Str                   | goes_down: Bool {
  slide           | "G90 G0 X9"                 | false
  level_circle    | "G91 G17 G91.1 G2 I1"       | false
  rise            | "G91 G0 Z1"                 | false
  rising_arc      | "G91 G18 G91.1 G2 X1 Z1 K1" | false
  plunge          | "G91 G1 Z-1"                | true
  fast_plunge     | "G91 G0 Z-1"                | true
  tiny_ramp       | "G91 G1 X1 Z-0.0001"        | true
  helix           | "G91 G17 G91.1 G3 I1 Z-1"   | true
  dip             | "G91 G19 G91.1 G3 Y2 J1"    | true
  hump            | "G91 G19 G91.1 G2 Y2 J1"    | true
  upright_circle  | "G90 G18 G91.1 G2 I1"       | true
  height          | "G90 G1 Z30"                | false
  height_by_helix | "G90 G17 G91.1 G2 I1 Z20"   | false
  home            | "G90 G28"                   | false
  z_home          | "G91 G28 Z0"                | false
  home_by_height  | "G90 G28 Z15"               | false
  home_by_plunge  | "G91 G28 Z-1"               | true
  level_home      | "G91 G28 X0 Y0"             | false
  load_first      | "T1 M6"                     | false
  load_second     | "T2 M6"                     | false
}

// There are too few to get down to the clamp.
type HeightLines = List<HeightLine> where it.size <= 8

test "a move may only go down from a height that the program or --start has given" (
  lines: HeightLines,
  has_start: Bool,
) {
  start: Text? = if has_start { "0,0,30" } else { none }
  var reader =
    Reader(from_options(Options { ..with_tools(["1,flat,6", "2,ball,3"]), start }).machine)

  // `would_be_known` is for the same program with --start.
  var is_known = has_start, would_be_known = true, loaded = HeightLine.load_first
  for line in lines {
    is_refused = line.goes_down and not is_known
    _ = reader.read(line.code) catch e {
      expect is_refused and e.reason.contains("give a height under G90 first")
      expect e.reason.contains("--start") == would_be_known
      return
    }

    expect not is_refused
    is_change = line is :load_first | :load_second and replace(edit loaded, line) != line
    if line is :height | :height_by_helix { (is_known, would_be_known) = (true, true) }
    if is_change or line is :home | :z_home | :home_by_height | :home_by_plunge {
      (is_known, would_be_known) = (false, false)
    }
  }
}
