// How the router is set up for a job, and how a program's positions become points over its bed.
import ./path { Block, Coordinate, Point }
import ./tools { Tool }
import ./units { Remainder }
import ./words { Unreadable }

pub data Machine {
  origin: Point,  // The program's X0 Y0 Z0
  start: Point,
  is_start_given: Bool,            // Otherwise its height is only a guess.
  // A program's heights add up in nanometers, so these keep what was rounded off the options.
  start_remainder: Remainder = 0,  // Of the start's height
  underside: Remainder = 0,        // Where a cut that's exactly as deep as the board is thick ends
  home_z: Coordinate,
  tools: List<Tool>,    // The first is loaded at the start.
  solids: List<Block>,  // The clamps and the uncut board
} where tools.size > 0

// Only --tool says which tool has which number.
pub fn Machine.has_numbered_tools(self) -> Bool { @tools[0].number is not none }

// Positions are kept in nanometers, so that rounding doesn't build up over relative moves.
pub type Position = [Int; 3]

pub fn position_of(point: Point) -> Position { [point.x * 1000, point.y * 1000, point.z * 1000] }

pub fn Machine.point_of(self, position: Position) -> Point {
  Point {
    x: coordinate(microns(position[0])),
    y: coordinate(microns(position[1])),
    z: coordinate(@height_of(position[2])),
  }
}

// A tip's height above the bed, in microns. Near the board's underside it's measured from there, so
// that a thickness and a depth that are the same can't be rounded apart.
pub fn Machine.height_of(self, nanometers: Int) -> Int {
  claim never panics
  claim result == 0 or result == (nanometers + 500).floor_div(1000)
  claim if nanometers == @underside { result == 0 }
  claim if nanometers < @underside { result <= 0 }
  claim if nanometers >= @underside + 1000 { result > 0 }

  if @underside - 500 <= nanometers < @underside + 500 { 0 } else { microns(nanometers) }
}

fn microns(nanometers: Int) -> Int {
  nanometers.floor_div(1000) + Int(nanometers.floor_mod(1000) >= 500)
}

fn coordinate(length: Int) -> Coordinate {
  Coordinate.of(length)
    else fail Unreadable { reason: "the move goes more than 100 m from the board" }
}
