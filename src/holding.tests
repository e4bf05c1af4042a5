// In a picture, H is held wood, # is other wood, and a digit is the tick at which a cell is gone.
pub fn wood_of(rows: [Str]) -> Wood {
  cells = rows.join("").into_bytes()
  Wood {
    columns: rows[0].size,
    gone_at: cells.map(cell => cell.to_digit(10).map(digit => Tick(digit)) else forever),
    is_held: cells.map(cell => cell == 'H'),
  }
}

fn answers(rows: [Str]) -> Text {
  held_until(wood_of(rows)).map(tick => if tick == forever { "#" } else { "{tick}" }).join("")
}

test "wood is held until its last link goes" {
  expect answers(["H2#", "#5#", "#3#"]) == "#25" + "#55" + "#35"
}

test "wood isn't joined at a corner, or around the board's edge" {
  expect answers(["H1", "2#"]) == "#1" + "22"
  expect answers(["#1H", "#1#"]) == "11#" + "11#"
}

test "with nothing held, nothing is connected" { expect answers(["##"]) == "00" }

type Soon = Tick where 1 <= it <= 5

test "the search agrees with a flood fill at each tick" (gone_at: [Soon; 20], held: [u8; 2]) {
  wood = Wood {
    columns: 5,
    gone_at: gone_at.map(tick => Tick(tick)),
    is_held: List.filled_by(20, cell => held.any(each => Int(each) % 20 == cell)),
  }

  until = held_until(wood)
  for tick in 0..6 {
    var reached = Set<(Int, Int)>()
    for _ in 0..20 {
      for cell in 0..20 {
        (x, y) = (cell % 5, cell / 5)
        is_beside = [(x - 1, y), (x + 1, y), (x, y - 1), (x, y + 1)].any(next => reached.has(next))
        if tick < gone_at[cell] and (wood.is_held[cell] or is_beside) { reached.add((x, y)) }
      }
    }

    for cell in 0..20 {
      expect (tick < until[cell]) == reached.has((cell % 5, cell / 5))
    }
  }
}
