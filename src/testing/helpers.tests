// Builds and catches refusals.
import ../drawing
import ../findings
import ../refusal { Place, Problem, Refusal }

pub fn at(line: Int, column: Int) -> Place { Place { line, column } }

pub fn refused(line: Int, column: Int, take problem: Problem) -> Refusal {
  Refusal { place: at(line, column), problem }
}

// Returns the reason that `action` refuses a chart, or none if it doesn't.
pub fn refusal_from(action: fn() fails Refusal) -> Refusal? {
  action() catch reason { return reason }
  none
}

// Returns the reason that a chart is refused, by any of the program's checks.
pub fn refusal_of(picture: Str) -> Refusal? {
  refusal_from(() => { _ = findings.examine(drawing.read(picture)) })
}
