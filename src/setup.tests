import ./path { Angle }

pub const usual = Options {
  program: none,
  board: "100x60x18",
  cutter: "6",
  clamps: ["-10,20,25x20x12"],
  holds: [],
  max_bite: none,
  start: none,
  cell: none,
}

test "the usual setup, with its defaults" {
  clamp = Area { left: -10_000, right: 15_000, front: 20_000, back: 40_000 }
  board = Block { area: Area { left: 0, right: 100_000, front: 0, back: 60_000 }, top: 18_000 }
  expect from_options(usual) == Setup {
    board,
    grid: Grid { columns: 400, rows: 240, cell_size: 250 },
    machine: Machine {
      origin: Point { x: 0, y: 0, z: 18_000 },
      start: Point { x: 0, y: 0, z: 40_000 },
      is_start_given: false,
      exact: ExactHeights { start: 40_000_000, underside: 0 },
      home_z: 40_000,
      tools: [Tool { number: none, radius: 3000, max_bite: 6000 }],
      solids: [Block { area: clamp, top: 30_000 }, board],
    },
    clamps: [Block { area: clamp, top: 30_000 }],
    held_areas: [clamp],
    max_overcut: 1000,
  }
}

test "inches, another origin, and a start that's measured from it" {
  setup = from_options(Options {
    ..usual,
    cutter: "0.125in",
    origin: "2,1in",
    z_zero: :bed,
    start: "1,2,18mm",
  })

  expect setup.machine.tools[0].radius == 1588
  expect setup.machine.origin == Point { x: 50_800, y: 25_400, z: 0 }
  expect setup.machine.start == Point { x: 51_800, y: 27_400, z: 18_000 }
}

test "the limits are read, to the nearest micron" {
  setup = from_options(Options { ..usual, max_bite: "1.0006", max_overcut: "0.01in" })
  expect (setup.machine.tools[0].max_bite, setup.max_overcut) == (1001, 254)
}

test "home is above the tallest clamp, or else the board" {
  clamps: List<Text> = ["0,0,5x5x3", "10,0,5x5x25", "20,0,5x5x-2"]
  expect from_options(Options { ..usual, clamps }).machine.home_z == 53_000
  expect from_options(Options { ..usual, clamps: [clamps[2]] }).machine.home_z == 28_000
}

test "a fine cutter gets finer cells, and every cell's center is on the board" {
  expect from_options(Options { ..usual, cutter: "1" }).grid.cell_size == 125
  expect from_options(Options { ..usual, board: "100.5x60.6x18", cell: "1" }).grid
    == Grid { columns: 100, rows: 61, cell_size: 1000 }
}

fn refusal(options: Options) -> Text {
  _ = from_options(options) catch e { return e.reason }
  "accepted"
}

test "a setup that makes no sense is refused" {
  expect refusal(Options { ..usual, board: "100x60" }) == `--board takes LxWxT, not "100x60"`
  expect refusal(Options { ..usual, cutter: "six" }) == `--cutter takes a length, not "six"`
  expect refusal(Options { ..usual, cutter: "ten" }) == `--cutter takes a length, not "ten"`
  expect refusal(Options { ..usual, board: each("100x60x0", "100x0x18", "0x60x18") })
    == "--board's sides must be more than 0"
  expect refusal(Options { ..usual, board: "20001x1x1" })
    == "--board has a length of more than 20 m"
  expect refusal(Options { ..usual, cutter: each("0", "0.001") })
    == "--cutter must be at least 0.002 mm"
  expect refusal(Options { ..usual, holds: [each("0,0,-5x5", "0,0,0x5", "0,0,5x0")] })
    == "--hold's sides must be more than 0"
  expect refusal(Options { ..usual, max_bite: "-1" }) == "--max-bite can't be negative"
  expect refusal(Options { ..usual, cell: each("0", "3.001") }).starts_with("--cell must be")
  expect refusal(Options { ..usual, cell: "0.001" }).starts_with("the board has more than")
  expect refusal(Options { ..usual, board: each("0.1x60x18", "100x0.1x18") })
    .starts_with("the board is smaller")
  expect refusal(Options { ..usual, clamps: ["-10,20,10x20x12"] }).starts_with("nothing holds")
  expect refusal(Options {
    ..usual,
    start: each("50,30,-1", "0,30,5", "-50,0,-19", "-50,0,-18.001"),
  }).starts_with("--start puts")

  expect refusal(Options { ..usual, clamps: usual.clamps + ["50,0,5x5x9"], start: "57,0,5" })
    .starts_with("--start puts")
}

test "an option that takes one length takes no list" {
  list = each("6,3", "6x3", "0x6", "1e9,6")
  expect refusal(Options { ..usual, cutter: list }) == "--cutter takes a length, not \"{list}\""
}

// The SHAPE that --tool takes.
pub fn ball_or_v(angle: Angle?) -> Text {
  if angle is some(degrees) { "v{degrees}" } else { "ball" }
}

fn with_tools(tools: List<Text>) -> Options { Options { ..usual, cutter: none, tools } }

test "a tool's bite limit is its own, or else --max-bite, or else its diameter" {
  options = with_tools(["9999,flat,6", "1,v10,0.5,0.125in", "02,ball,3.001,0mm"])
  expect from_options(options).machine.tools == [
    Tool { number: 9999, radius: 3000, max_bite: 6000 },
    Tool { number: 1, shape: :v(10), radius: 6350, max_bite: 3175 },
    Tool { number: 2, shape: :ball, radius: 1501, max_bite: 0 },
  ]

  expect from_options(Options { ..options, max_bite: "4" }).machine.tools.map(it => it.max_bite)
    == [4000, 3175, 0]
}

test "the cells go by the narrowest tool, and the start by the first" {
  options = with_tools(["1,flat,6", "2,flat,1.001", "3,flat,20"])
  expect from_options(options).grid.cell_size == 126
  expect refusal(Options { ..options, cell: "0.5" }) == "accepted"
  expect refusal(Options { ..options, cell: "0.501" })
    == "--cell must be more than 0, and at most half the narrowest tool's diameter"
  expect refusal(Options { ..options, start: "-3,0,-1" }) == "accepted"
  expect refusal(Options { ..options, start: "-2.999,0,-1" }).starts_with("--start puts")
}

fn tool_refusal(text: Str) -> Text { refusal(with_tools(["7,flat,6", text])) }

test tool_refusal {
  ""                => `--tool takes N,SHAPE,DIAMETER[,BITE], not ""`
  "1,6"             => `--tool takes N,SHAPE,DIAMETER[,BITE], not "1,6"`
  "1,flat,"         => `--tool takes DIAMETER, not ""`
  "1,flat,6x3"      => `--tool takes DIAMETER, not "6x3"`
  "1,flat,6,"       => `--tool takes DIAMETER,BITE, not "6,"`
  "1,flat,6,3,1"    => `--tool takes DIAMETER,BITE, not "6,3,1"`
  "1,flat,1in,3"    => `--tool takes DIAMETER,BITE, not "1in,3"`
  "1,flat,0.001"    => "--tool's DIAMETER must be at least 0.002 mm"
  "1,flat,20001"    => "--tool has a length of more than 20 m"
  "1,flat,6,-0.001" => "--tool's BITE can't be negative"
  "1,v170,6"        => "accepted"
  "07,flat,6"       => "--tool 7 is given twice"
}

test "tools that make no sense are refused" {
  expect tool_refusal(each("0", "10000", "-1", "+1", "1.0", "T1", "") + ",flat,6")
    == "--tool's N must be a whole number from 1 to 9999"
  expect tool_refusal("1,{each("round", "Flat", "", "v", "v9", "v171", "v60.5", "v+60", "60")},6")
    .starts_with("--tool's SHAPE must be")
  expect refusal(Options { ..with_tools(["1,flat,6,3"]), max_bite: "-1" })
    == "--max-bite can't be negative"
  expect refusal(each(with_tools([]), Options { ..usual, tools: ["1,flat,6"] }))
    == "give --cutter or --tool, but not both"
}
