// What can be wrong with an SVG.

// The line is the one on which the element starts.
pub data Mistake { line: Int, message: Text }

// What can be wrong with the attributes of something that would be drawn.
pub table Problem | message: Str {
  bad_path        | "has bad path data"
  bad_points      | "has bad points"
  bad_transform   | "has a bad transform"
  bad_number      | "has a bad number"
  negative_size   | "has a negative size"
  huge_number     | "has a number that's too large to compute with"
  far_point       | "has a point that's too far out to compute with"
  dangling_use    | "names nothing in this file"
  circular_use    | "leads back to itself"
  too_many_copies | "would expand the design to over a million elements or pieces"
}
