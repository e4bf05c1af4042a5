// How the router is set up for a job, and how a program's positions become points over its bed.
import ./heights { ExactHeights }
import ./path { Block, Coordinate, Point }
import ./tools { Tool }
import ./units
import ./words { Unreadable }

pub data Machine {
  origin: Point,  // The program's X0 Y0 Z0
  start: Point,
  is_start_given: Bool,  // Otherwise its height is only a guess.
  exact: ExactHeights,
  home_z: Coordinate,
  tools: List<Tool>,    // The first is loaded at the start.
  solids: List<Block>,  // The clamps and the uncut board
} where tools.size > 0 and (exact.start - start.z * 1000).abs() <= 500

// Only --tool says which tool has which number.
pub fn Machine.has_numbered_tools(self) -> Bool { @tools[0].number is not none }

// Positions are kept in nanometers, so that rounding doesn't build up over relative moves.
pub type Position = [Int; 3]

pub fn position_of(point: Point) -> Position { [point.x * 1000, point.y * 1000, point.z * 1000] }

pub fn Machine.start_position(self) -> Position { [@start.x * 1000, @start.y * 1000, @exact.start] }

pub fn Machine.point_of(self, position: Position) -> Point {
  Point {
    x: coordinate(units.nearest_micron(position[0])),
    y: coordinate(units.nearest_micron(position[1])),
    z: coordinate(@exact.round(position[2])),
  }
}

fn coordinate(length: Int) -> Coordinate {
  Coordinate.of(length)
    else fail Unreadable { reason: "the move goes more than 100 m from the board" }
}
