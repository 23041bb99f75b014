// A search climbs from several sets of nodes at once, which are called its sides. A node's marks
// have a bit for each side that it's an ancestor of.

pub type Marks = u64

// The position of a bit.
pub type Mark = Int where 0 <= it < 64

pub fn only(mark: Mark) -> Marks { u64(1) << mark }

pub fn all_before(mark: Mark) -> Marks { only(mark) - 1 }

pub fn has(marks: Marks, mark: Mark) -> Bool { marks & only(mark) != 0 }
