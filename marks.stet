// A search climbs from several sets of nodes at once, which are called its sides. A node's marks
// have a bit for each side that it's an ancestor of.

internal type Marks = u64

// The position of a bit.
internal type Mark = Int where 0 <= it < 64

internal fn only(mark: Mark) -> Marks {
  claim every other in 0..64 { has_bit(result, other) == (other == mark) }

  u64(1) << mark
}

internal fn all_before(mark: Mark) -> Marks {
  claim every other in 0..64 { has_bit(result, other) == (other < mark) }

  only(mark) - 1
}

internal fn has(marks: Marks, mark: Mark) -> Bool {
  claim result == has_bit(marks, mark)

  marks & only(mark) != 0
}

internal fn has_all(marks: Marks, wanted: Marks) -> Bool {
  claim result == every mark in 0..64 {
    if has_bit(wanted, mark) { has_bit(marks, mark) }
  }

  marks & wanted == wanted
}
