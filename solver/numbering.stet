// Numbers a user's nodes or items. It sorts and doesn't hash, so that it needs nothing of their
// type but an order, and takes floats too.

// `names` has each distinct value once, in ascending order. `numbers` has an entry for each
// mention, which is the position of its value in `names`.
pub data Numbering<N: Owned> { names: List<N>, numbers: List<Size> }

// Returns none if a mention isn't equal to itself, as with a NaN. It would have no place in the
// order, and could leave two mentions of another value with different numbers.
pub fn number<N: Ordered + Copy + Owned>(take mentions: List<N>) -> Numbering<N>? {
  if mentions.any(mention => not is_ordered(mention)) { return none }
  var names = List<N>(), numbers = List<Size>.filled(mentions.size, 0), placed = List<(N, Size)>()
  for at, mention in take mentions { placed.push((mention, at)) }
  placed.sort_with((a, b) => a.0 < b.0)
  for (name, at) in take placed {
    if names.is_empty() or names[names.size - 1] != name { names.push(name) }
    numbers[at] = names.size - 1
  }

  Numbering { names, numbers }
}

fn is_ordered<N: Ordered>(name: N) -> Bool { name == name }

// Returns the names that are marked, in their order.
pub fn marked<N: Copy + Owned>(names: [N], marks: [Bool]) -> List<N> {
  require marks.size == names.size

  var found = List<N>()
  for at, name in names {
    if marks[at] { found.push(name) }
  }

  found
}

pub data Unknown<N: Owned> { name: N }

// Says which of `names`, which ascend, are wanted. It takes linear time if the wanted ones ascend
// too, and otherwise has to sort them first.
pub fn marks_for<N: Ordered + Copy + Owned>(names: [N], wanted: [N]) -> List<Bool>
    fails Unknown<N> {
  if wanted.first_where(name => not is_ordered(name)) is some(name) { fail Unknown { name } }
  var in_order = copy wanted, marks = List.filled(names.size, false), at: Size = 0
  if not in_order.is_sorted() { in_order.sort() }
  for name in in_order {
    while at < names.size and names[at] < name { at += 1 }
    if at == names.size or names[at] != name { fail Unknown { name } }
    marks[at] = true
  }

  marks
}
