// A moving outline as plain data, which the package, the model and the plain search can each take.

import ../geometry/motions { Motion, Point }
import ../geometry/outlines { Form, Outline }

pub data Move { corners: List<Motion>, form: Form }

pub fn Move.new(from: [Point], to: [Point], form: Form) -> Move {
  Move { corners: List.filled_by(from.size, i => Motion(from[i], to[i])), form }
}

pub fn Move.starts(self) -> List<Point> { @corners.map(c => Point { x: c.from.x, y: c.from.y }) }
pub fn Move.ends(self) -> List<Point> { @corners.map(c => Point { x: c.to.x, y: c.to.y }) }

pub fn Move.outline(self) -> Outline { Outline(@starts(), @ends(), @form) }

// A lone corner counts as an edge of no length.
pub fn Move.edges(self) -> List<(Motion, Motion)> {
  count = @corners.size
  edge_count = if @form is :path and count > 1 { count - 1 } else { count }
  List.filled_by(edge_count, i => (@corners[i], @corners[(i + 1) % count]))
}
