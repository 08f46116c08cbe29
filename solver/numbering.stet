// Numbers a user's nodes or items. It sorts and doesn't hash, so that it needs nothing of their
// type but an order, and takes floats too.

// `names` has each distinct value once, in ascending order. `numbers` has an entry for each
// mention, which is the position of its value in `names`.
pub data Numbering<N: Owned> { names: List<N>, numbers: List<Size> }

// Returns none if a mention isn't equal to itself, as with a NaN. It would have no place in the
// order, and could leave two mentions of another value with different numbers.
pub fn number<N: Ordered + Copy + Owned>(take mentions: List<N>) -> Numbering<N>? {
  claim (result is none) == any mention in old mentions { mention != mention }
  claim if result is some(found) {
    every name in found.names { (old mentions).has(name) }
  }

  claim if result is some(found) {
    ascends(found.names)
      and found.numbers.size == (old mentions).size
      and every at, mention in old mentions {
        found.numbers[at] < found.names.size and found.names[found.numbers[at]] == mention
      }
  }

  if mentions.any(mention => not is_ordered(mention)) { return none }
  var names = List<N>(), numbers = List<Size>.filled(mentions.size, 0), placed = List<(N, Size)>()
  placed.reserve(mentions.size)
  spec given = mentions
  for at, mention in take mentions {
    invariant placed.size == at
      and every done in 0..at { placed[done].0 == given[done] and placed[done].1 == done }

    placed.push((mention, at))
  }

  placed.sort_with((a, b) => a.0 < b.0)
  spec in_order = placed
  for step, (name, at) in take placed {
    invariant if step == 0 {
      names.size == 0
    } else {
      names.size > 0 and names[names.size - 1] == in_order[step - 1].0
    }

    invariant every done in 0..step {
      numbers[in_order[done].1] < names.size
        and names[numbers[in_order[done].1]] == in_order[done].0
    }

    if names.is_empty() or names[names.size - 1] != name { names.push(name) }
    numbers[at] = names.size - 1
  }

  Numbering { names, numbers }
}

pub spec fn ascends<N: Ordered>(names: [N]) -> Bool {
  every later in 0..names.size {
    names[later] == names[later] and every earlier in 0..later { names[earlier] < names[later] }
  }
}

pub proof fn only_one_order_ascends<N: Ordered>(one: [N], other: [N]) {
  require ascends(one), ascends(other), max(one.size, other.size) <= Size.max_items()
  require (every name in one { other.has(name) }), every name in other { one.has(name) }

  claim one == other

  they_start_alike(one, other, min(one.size, other.size))
  prove if one.size < other.size { not one.has(other[one.size]) }
  prove if other.size < one.size { not other.has(one[other.size]) }
}

proof fn they_start_alike<N: Ordered>(one: [N], other: [N], count: Int) {
  require ascends(one), ascends(other), 0 <= count <= min(one.size, other.size)
  require (every name in one { other.has(name) }), every name in other { one.has(name) }

  claim every at in 0..count { one[at] == other[at] }
  decreases count

  if count > 0 { they_start_alike(one, other, count - 1) }
}

fn is_ordered<N: Ordered>(name: N) -> Bool { name == name }

// Returns the names that are marked, in their order.
pub fn marked<N: Ordered + Copy + Owned>(names: [N], marks: [Bool]) -> List<N> {
  require marks.size == names.size
  claim every name in result {
    any other in names { identical(name, other) }
  }

  claim if ascends(names) {
    ascends(result) and every at, name in names { result.has(name) == marks[at] }
  }

  var found = List<N>()
  for at, name in names {
    invariant every earlier in found {
      any done in 0..at { identical(earlier, names[done]) }
    }

    if marks[at] { found.push(name) }
  }

  found
}

pub data Unknown<N: Owned> { name: N }

// Says which of `names`, which ascend, are wanted. It takes linear time if the wanted ones ascend
// too, and otherwise has to sort them first.
pub fn marks_for<N: Ordered + Copy + Owned>(names: [N], wanted: [N]) -> List<Bool>
    fails Unknown<N> {
  proved require ascends(names)
  claim if succeeds {
    result.size == names.size
      and (every at, name in names { result[at] == wanted.has(name) })
      and every name in wanted { names.has(name) }
  }

  claim if fails unknown {
    (any name in wanted { identical(name, unknown.name) }) and not names.has(unknown.name)
  }

  if wanted.first_where(name => not is_ordered(name)) is some(name) { fail Unknown { name } }
  var in_order = copy wanted, marks = List.filled(names.size, false), at: Size = 0
  if not in_order.is_sorted() { in_order.sort() }
  prove every name in in_order { wanted.has(name) }
  for step, name in in_order {
    invariant every other in 0..names.size { marks[other] == in_order[..step].has(names[other]) }
    invariant every done in 0..step { names.has(in_order[done]) }
    invariant if step == 0 { at == 0 } else { at < names.size and names[at] == in_order[step - 1] }

    while at < names.size and names[at] < name { at += 1 }

    if at == names.size or names[at] != name { fail Unknown { name } }
    marks[at] = true
  }

  marks
}

// Finds one of `names`, which ascend.
pub fn number_of<N: Ordered>(names: [N], name: N) -> Size {
  claim if ascends(names) and names.has(name) { result < names.size and names[result] == name }

  names.partition_point(other => other < name)
}

// Returns the names that aren't among the others, in linear time. Both lists ascend.
pub fn difference<N: Ordered + Copy + Owned>(names: [N], others: [N]) -> List<N> {
  proved require ascends(names), ascends(others)
  claim is_difference(result, names, others)

  var found = List<N>(), at: Size = 0
  for step, name in names {
    invariant at <= others.size and (at == 0 or (step > 0 and others[at - 1] < names[step - 1]))
    invariant ascends(found) and every earlier in found {
      not others.has(earlier) and any done in 0..step { identical(earlier, names[done]) }
    }

    invariant every done in 0..step { found.has(names[done]) or others.has(names[done]) }

    while at < others.size and others[at] < name {
      invariant at <= others.size and (at == 0 or others[at - 1] < name)

      at += 1
    }

    if at == others.size or others[at] != name { found.push(name) }
  }

  found
}

pub spec fn is_difference<N: Ordered>(found: [N], names: [N], others: [N]) -> Bool {
  ascends(found)
    and (every name in found { names.has(name) and not others.has(name) })
    and every name in names { found.has(name) or others.has(name) }
}
