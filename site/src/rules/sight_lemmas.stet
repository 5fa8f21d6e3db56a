part of sight

// The algebra behind the claims about sight. `line` is the squared length of a sightline, `reach`
// is the squared distance from the eye to a body, and `along` is the dot product of the two.

proof fn compare_by_cosine(ahead: Int, aside: Int, lengths: Int) {
  require lengths == ahead * ahead + aside * aside
  claim (ahead >= aside.abs()) == (ahead >= 0 and 2 * ahead * ahead >= lengths)
}

spec fn comes_inside(line: Int, reach: Int, along: Int, part: Int, whole: Int) -> Bool {
  whole * whole * reach - 2 * whole * part * along + part * part * line
    < body_radius * body_radius * whole * whole
}

proof fn nearest_at_the_eye(line: Int, reach: Int, along: Int, part: Int, whole: Int) {
  require comes_inside(line, reach, along, part, whole) and part >= 0 and whole > 0
  require line >= 0 and along <= 0
  claim reach < body_radius * body_radius

  prove whole * part * along <= 0
  prove part * part * line >= 0
}

// This is the same case, seen from the line's other end.
proof fn nearest_at_the_target(line: Int, reach: Int, along: Int, part: Int, whole: Int) {
  require comes_inside(line, reach, along, part, whole) and part <= whole and whole > 0
  require along >= line >= 0
  claim reach - 2 * along + line < body_radius * body_radius

  nearest_at_the_eye(line, reach - 2 * along + line, line - along, whole - part, whole)
}

proof fn nearest_in_between(line: Int, reach: Int, along: Int, part: Int, whole: Int) {
  require comes_inside(line, reach, along, part, whole) and whole > 0 and line > 0
  claim reach * line - along * along < body_radius * body_radius * line

  gap = whole * whole * (reach - body_radius * body_radius)
    - 2 * whole * part * along
    + part * part * line
  offset = part * line - whole * along
  least = reach * line - along * along - body_radius * body_radius * line
  prove gap * line < 0
  prove gap * line == offset * offset + whole * whole * least
  prove offset * offset >= 0
  prove whole * whole * least < 0
}
