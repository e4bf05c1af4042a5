import ./path { Point }

// Cells are 10 microns wide, and the board is 9 thick, so that a height prints as one digit.
fn small_board() -> Board { Board.new(Grid { columns: 8, rows: 5, cell_size: 10 }, 9) }

fn stroke(from: [Int; 3], to: [Int; 3]) -> Stroke {
  Stroke {
    from: Point { x: from[0], y: from[1], z: from[2] },
    to: Point { x: to[0], y: to[1], z: to[2] },
    radius: 12,
  }
}

fn Board.picture(self) -> Text {
  @heights.map(row => row.map(height => "{height}").join("")).join(" ")
}

test "a groove has the cutter's width and round ends" {
  var board = small_board()
  _ = board.carve(stroke([15, 25, 4], [55, 25, 4]))
  expect board.picture() == "99999999 94444499 44444449 94444499 99999999"
}

test "a second pass only takes what the first one left, and stops at the bed" {
  var board = small_board()
  _ = board.carve(stroke([15, 25, 4], [55, 25, 4]))
  expect board.carve(stroke([55, 25, 6], [15, 25, 4])).is_empty()
  shavings = board.carve(stroke([65, 25, 20], [65, 25, -3]))
  expect shavings.map(shaving => Int(shaving.before)) == [9, 4, 4, 9, 9]
  expect board.picture() == "99999999 94444409 44444000 94444409 99999999"
}

type Nearby = Int where -20 <= it <= 100
type Level = Int where -3 <= it <= 12

test "carving agrees with asking about every cell" (points: List<(Nearby, Nearby, Level)>) {
  var board = small_board(), model = List.filled(40, 9)
  for at in 1..points.size {
    (from, to) = (points[at - 1], points[at])
    cut = stroke([from.0, from.1, from.2], [to.0, to.1, to.2])
    var expected = List<(Int, Int, Int)>()
    for cell in 0..40 {
      z = sweep.lowest_tip_over(cut, Spot { x: cell % 8 * 10 + 5, y: cell / 8 * 10 + 5 })
        else continue
      if max(z, 0) >= model[cell] { continue }
      expected.push((cell, model[cell], max(z, 0)))
      model[cell] = max(z, 0)
    }

    expect board.carve(cut).map(it => (Int(it.row * 8 + it.column), Int(it.before), Int(it.after)))
      == expected
    expect board.heights.flat_map(row => row.map(height => Int(height))) == model
  }
}
