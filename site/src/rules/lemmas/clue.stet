// Why a count depends only on its strip's open cells.
part of clue

proof fn part_is_settled(one: Part, marks: Marks, open: [Cell], a: Stencils, b: Stencils) {
  spec bounds = Bounds(marks)

  require agrees(marks, a) and agrees(marks, b)
  require every cell in open { a[cell] == b[cell] }
  require has_all_open(open, one, bounds)

  claim one.count(a) == one.count(b)

  if one.count(bounds.most) == 0 {
    part_grows(a, bounds.most, one)
    part_grows(b, bounds.most, one)
  } else {
    prove kept_among(a, one.large) == kept_among(b, one.large)
    prove kept_among(a, one.middle) == kept_among(b, one.middle)
    prove kept_among(a, one.small) == kept_among(b, one.small)
  }
}
