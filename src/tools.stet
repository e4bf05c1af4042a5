// The cutters that a job may use.
import ./path { Radius, Shape }

pub type ToolNumber = Int where 1 <= it <= 9999

// The one that --cutter gives has no number, since a program may call it anything.
pub data Tool { number: ToolNumber?, shape: Shape = :flat, radius: Radius, max_bite: Int }

pub fn Tool.has_number(self, number: F64) -> Bool { @number is some(own) and F64(own) == number }
