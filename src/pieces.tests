// The rows are a picture, as holding.tests describes.
fn pieces_in(rows: [Str], run_on: Tick = 0, cell_size: Int = 1) -> List<Text> {
  wood = holding.wood_of(rows)
  grid = Grid { columns: wood.columns, rows: rows.size, cell_size }
  loose_pieces(wood, holding.held_until(wood), grid, tick => tick + run_on).map(piece => {
    Area { left, right, front, back } = piece.bounds else return "speck at {piece.loose_at}"
    "piece {left}-{right} {front}-{back} at {piece.loose_at}"
  })
}

test "a tab keeps a piece, and the cut that takes the tab frees it" {
  expect pieces_in(["H1##", "####"]).is_empty()
  expect pieces_in(["H1##", "#4##"]) == ["piece 2-4 0-2 at 4"]
}

test "one cut can free two pieces" {
  expect pieces_in(["##1H1##", "##222##"]) == ["piece 0-2 0-2 at 2", "piece 5-7 0-2 at 2"]
}

test "a loose piece that's cut up, or cut away, is still one piece" {
  expect pieces_in(["H1##5##", "#2##6##"]) == ["piece 2-7 0-2 at 2"]
  expect pieces_in(["H134", "#256"]) == ["piece 2-4 0-2 at 2"]
}

test "pieces come in the order that they're freed" {
  expect pieces_in(["##5H3##", "##5#3##"]) == ["piece 5-7 0-2 at 3", "piece 0-2 0-2 at 5"]
}

test "wood that goes as it loses its hold is never a piece" {
  expect pieces_in(["H33", "#33"]).is_empty()
}

test "a short strip one cell wide is a speck" {
  expect pieces_in(["#1H1#", "#1#1#", "#1#1#"]) == ["speck at 1", "speck at 1"]
}

test "a piece is measured once the line that frees it has ended" {
  expect pieces_in(["H13##", "#24##"], run_on: 2) == ["piece 3-5 0-2 at 2"]
  expect pieces_in(["H134", "#234"], run_on: 2) == ["speck at 2"]
}

test "a speck may be 25 mm along both axes, and no more along either" {
  expect pieces_in(["H1##", "111#"], cell_size: 12_500) == ["speck at 1"]
  expect pieces_in(["H1##"], cell_size: 12_501) == ["piece 25002-50004 0-12501 at 1"]
  expect pieces_in(["H1#", "11#"], cell_size: 12_501) == ["piece 25002-37503 0-25002 at 1"]
}

test "a strip's length is what the freeing line leaves, even if that's in two parts" {
  expect pieces_in(["H1##3"], run_on: 1, cell_size: 10_000) == ["piece 20000-50000 0-10000 at 1"]
  expect pieces_in(["H1##3"], run_on: 2, cell_size: 10_000) == ["speck at 1"]
  expect pieces_in(["H1#3#"], run_on: 2, cell_size: 10_000) == ["piece 20000-50000 0-10000 at 1"]
}
