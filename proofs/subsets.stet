// Why the best subset of the numbered items is the best of the user's named ones.
part of maxflow

// Each item has a number of its own and each number an item, with the same name and value. The
// numbered needs are the items' own, all of them and no others.
spec fn NumberedItems.stands_for<N: Ordered + Owned>(self, items: [Item<N>]) -> Bool {
  numbering.ascends(@names)
    and @problem.values.size == @names.size
    and @numbers.size == items.size
    and sums.is_renumbering(@numbers, @names.size)
    and (every at, item in items {
      @names[@numbers[at]] == item.name and @problem.values[@numbers[at]] == item.value
    })
    and are_needs_of(items, @names, @problem.needs)
}

// `mentions` has every item's name, and then the needs of the first `count` items.
spec fn has_mentions<N: Ordered + Owned>(items: [Item<N>], count: Int, mentions: [N]) -> Bool {
  0 <= count <= items.size
    and mentions.size == items.size + needs_before(items, count)
    and (every at, item in items { is_alike(mentions[at], item.name) })
    and every at in 0..count {
      needs_before(items, at) + items[at].needs.size <= needs_before(items, count)
        and every step, name in items[at].needs {
          is_alike(mentions[items.size + needs_before(items, at) + step], name)
        }
    }
}

// A NaN is only identical to itself, and 0 is only equal to -0.
spec fn is_alike<N: Ordered>(a: N, b: N) -> Bool { a == b or identical(a, b) }

spec fn is_mentioned<N: Ordered + Owned>(items: [Item<N>], name: N) -> Bool {
  if name == name {
    is_item(items, name) or is_needed(items, name)
  } else {
    has_unordered_name(items)
  }
}

spec fn needs_before<N: Owned>(items: [Item<N>], count: Int) -> Int {
  require 0 <= count <= items.size
  claim result >= 0

  if count == 0 { 0 } else { needs_before(items, count - 1) + items[count - 1].needs.size }
}

spec fn are_needs_of<N: Ordered + Owned>(
  items: [Item<N>],
  names: [N],
  needs: [closure.Need],
) -> Bool {
  opaque

  (every need in needs { is_need_of(items, names, need) }) and every item in items {
    every name in item.needs { has_need(names, needs, item.name, name) }
  }
}

spec fn has_need<N: Ordered + Owned>(
  names: [N],
  needs: [closure.Need],
  item: N,
  prerequisite: N,
) -> Bool {
  any need in needs {
    need.item < names.size
      and need.prerequisite < names.size
      and names[need.item] == item
      and names[need.prerequisite] == prerequisite
  }
}

spec fn is_need_of<N: Ordered + Owned>(items: [Item<N>], names: [N], need: closure.Need) -> Bool {
  need.item < names.size and need.prerequisite < names.size and any item in items {
    item.name == names[need.item] and item.needs.has(names[need.prerequisite])
  }
}

proof fn numbered_items_are_well_formed<N: Ordered + Owned>(
  items: [Item<N>],
  listed: NumberedItems<N>,
) {
  require listed.stands_for(items)

  claim is_well_formed(items)

  prove every name in listed.names { is_item(items, name) }
}

proof fn the_gains_are_the_same<N: Ordered + Owned>(items: [Item<N>], listed: NumberedItems<N>) {
  require listed.stands_for(items)

  claim gains_of(items) == closure.gains_of(listed.problem)

  sums.sum_renumbered(
    listed.numbers,
    items.map(item => max(item.value, 0)),
    listed.problem.values.map(value => max(value, 0)),
  )
}

// `chosen` and `is_in` are one subset, by name and by number.
proof fn a_subset_is_the_same<N: Ordered + Owned>(
  items: [Item<N>],
  listed: NumberedItems<N>,
  chosen: [N],
  is_in: [Bool],
) {
  require listed.stands_for(items), is_in.size == listed.names.size
  require every number, name in listed.names { is_in[number] == chosen.has(name) }

  claim is_closed(items, chosen) == closure.is_closed(listed.problem, is_in)
  claim worth_of(items, chosen) == closure.worth_of(listed.problem, is_in)

  sums.sum_renumbered(
    listed.numbers,
    items.map(item => if chosen.has(item.name) { item.value } else { 0 }),
    range_list(0, is_in.size)
      .map(number => if is_in[number] { listed.problem.values[number] } else { 0 }),
  )
}

proof fn the_best_by_number_is_best_by_name<N: Ordered + Owned>(
  items: [Item<N>],
  listed: NumberedItems<N>,
  choice: closure.Choice,
  subset: Subset<N>,
) {
  require listed.stands_for(items),
    closure.is_best(listed.problem, choice),
    subset.value == choice.value
  require closure.is_smallest(listed.problem, choice)
  require every name in subset.items { listed.names.has(name) }
  require every number, name in listed.names { choice.is_chosen[number] == subset.items.has(name) }

  claim is_best(items, subset) and is_smallest(items, subset)

  a_subset_is_the_same(items, listed, subset.items, choice.is_chosen)
  prove every other: List<N> {
    if is_closed(items, other) {
      worth_of(items, other) < subset.value
        or (worth_of(items, other) == subset.value
          and every name in subset.items { other.has(name) })
    }
  } by {
    a_subset_is_the_same(items, listed, other, listed.names.map(name => other.has(name)))
  }
}
