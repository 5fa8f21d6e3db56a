part of sight

// The algebra behind the claims about sight. `line` is the squared length of a sightline, `reach`
// is the squared distance from the eye to a body, and `along` is the dot product of the two.

proof fn compare_by_cosine(ahead: Int, aside: Int, lengths: Int) {
  require lengths == ahead * ahead + aside * aside
  claim (ahead >= aside.abs()) == (ahead >= 0 and 2 * ahead * ahead >= lengths)
}

spec fn comes_inside(line: Int, reach: Int, along: Int, part: Int, whole: Int) -> Bool {
  whole * whole * reach - 2 * whole * part * along + part * part * line
    < body_radius * body_radius * whole * whole
}

proof fn nearest_at_the_eye(line: Int, reach: Int, along: Int, part: Int, whole: Int) {
  require comes_inside(line, reach, along, part, whole) and part >= 0 and whole > 0
  require line >= 0 and along <= 0
  claim reach < body_radius * body_radius
}

// This is the same case, seen from the line's other end.
proof fn nearest_at_the_target(line: Int, reach: Int, along: Int, part: Int, whole: Int) {
  require comes_inside(line, reach, along, part, whole) and part <= whole and whole > 0
  require along >= line >= 0
  claim reach - 2 * along + line < body_radius * body_radius
}

proof fn nearest_in_between(line: Int, reach: Int, along: Int, part: Int, whole: Int) {
  require comes_inside(line, reach, along, part, whole) and whole > 0 and line > 0
  claim reach * line - along * along < body_radius * body_radius * line

  gap = whole * whole * (reach - body_radius * body_radius)
    - 2 * whole * part * along
    + part * part * line
  offset = part * line - whole * along
  least = reach * line - along * along - body_radius * body_radius * line

  // Completing the square shows that no point of the line is nearer than the foot of the
  // perpendicular.
  prove gap * line == offset * offset + whole * whole * least
  prove gap * line < 0
  prove offset * offset >= 0
}

// If the line is near enough to the body, then the foot of the perpendicular is inside it.
proof fn foot_is_inside(line_x: Int, line_y: Int, body_x: Int, body_y: Int) {
  spec line = line_x * line_x + line_y * line_y
  spec along = line_x * body_x + line_y * body_y
  spec across = line_x * body_y - line_y * body_x
  spec x = line * body_x - along * line_x
  spec y = line * body_y - along * line_y

  require line > 0 and across * across < body_radius * body_radius * line

  claim x * x + y * y < body_radius * body_radius * line * line

  // The way from the foot to the body is square to the line.
  prove x == -line_y * across and y == line_x * across
  scaled_up(x, y, line_x, line_y, across, line)
}

proof fn scaled_up(x: Int, y: Int, line_x: Int, line_y: Int, across: Int, line: Int) {
  require x == -line_y * across
    and y == line_x * across
    and line == line_x * line_x + line_y * line_y
  require line > 0 and across * across < body_radius * body_radius * line
  claim x * x + y * y < body_radius * body_radius * line * line

  prove x * x + y * y == line * (across * across)
}
