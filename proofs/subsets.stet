// What a best subset is, in terms of the user's own items, and why the best of the numbered items
// is one. Nothing here is compiled.
part of maxflow

// The subset is of the user's items, has all of its own prerequisites, and is worth what it says.
// No other subset that has its prerequisites is worth more.
pub spec fn is_best<N: Ordered + Owned>(items: [Item<N>], subset: Subset<N>) -> Bool {
  (every name in subset.items { is_item(items, name) })
    and is_closed(items, subset.items)
    and worth_of(items, subset.items) == subset.value
    and every other: List<N> {
      if is_closed(items, other) { worth_of(items, other) <= subset.value }
    }
}

// Every other subset that's as good contains this one.
pub spec fn is_smallest<N: Ordered + Owned>(items: [Item<N>], subset: Subset<N>) -> Bool {
  every other: List<N> {
    if is_closed(items, other) and worth_of(items, other) >= subset.value {
      every name in subset.items { other.has(name) }
    }
  }
}

// What `is_best` and `is_smallest` say, but among just the subsets that the two lists allow.
pub spec fn is_best_allowed<N: Ordered + Owned>(
  items: [Item<N>],
  subset: Subset<N>,
  required: [N],
  ruled_out: [N],
) -> Bool {
  (every name in subset.items { is_item(items, name) })
    and is_allowed(items, subset.items, required, ruled_out)
    and worth_of(items, subset.items) == subset.value
    and every other: List<N> {
      if is_allowed(items, other, required, ruled_out) and worth_of(items, other) >= subset.value {
        worth_of(items, other) == subset.value and every name in subset.items { other.has(name) }
      }
    }
}

// The subset has all of its own prerequisites, every required item, and none that's ruled out.
pub spec fn is_allowed<N: Ordered + Owned>(
  items: [Item<N>],
  chosen: [N],
  required: [N],
  ruled_out: [N],
) -> Bool {
  is_closed(items, chosen)
    and (every name in required { chosen.has(name) })
    and every name in ruled_out { not chosen.has(name) }
}

pub spec fn is_closed<N: Ordered + Owned>(items: [Item<N>], chosen: [N]) -> Bool {
  every item in items {
    if chosen.has(item.name) {
      every need in item.needs { chosen.has(need) }
    }
  }
}

pub spec fn worth_of<N: Ordered + Owned>(items: [Item<N>], chosen: [N]) -> Int {
  items.sum(item => if chosen.has(item.name) { item.value } else { 0 })
}

// No subset that has its prerequisites has `name` without `need`.
spec fn depends_on<N: Ordered + Owned>(items: [Item<N>], name: N, need: N) -> Bool {
  every chosen: List<N> {
    if is_closed(items, chosen) and chosen.has(name) { chosen.has(need) }
  }
}

// No subset that's allowed has a value that fits in an Int.
spec fn is_too_costly<N: Ordered + Owned>(items: [Item<N>], required: [N], ruled_out: [N]) -> Bool {
  every chosen: List<N> {
    if is_allowed(items, chosen, required, ruled_out) { worth_of(items, chosen) < Int.min_value() }
  }
}

spec fn gains_of<N: Owned>(items: [Item<N>]) -> Int { items.sum(item => max(item.value, 0)) }

// No two items have the same name, and each prerequisite is an item.
spec fn is_well_formed<N: Ordered + Owned>(items: [Item<N>]) -> Bool {
  every item in items {
    not is_repeated(items, item.name) and every need in item.needs { is_item(items, need) }
  }
}

spec fn is_item<N: Ordered + Owned>(items: [Item<N>], name: N) -> Bool {
  any item in items { item.name == name }
}

spec fn is_needed<N: Ordered + Owned>(items: [Item<N>], name: N) -> Bool {
  any item in items { item.needs.has(name) }
}

spec fn is_repeated<N: Ordered + Owned>(items: [Item<N>], name: N) -> Bool {
  any later in 0..items.size {
    items[later].name == name and any earlier in 0..later { items[earlier].name == name }
  }
}

spec fn has_unordered_name<N: Ordered + Owned>(items: [Item<N>]) -> Bool {
  any item in items {
    item.name != item.name or any need in item.needs { need != need }
  }
}

// Each item has a number of its own and each number an item, with the same name and value. The
// numbered needs are the items' own, all of them and no others.
spec fn NumberedItems.stands_for<N: Ordered + Owned>(self, items: [Item<N>]) -> Bool {
  numbering.ascends(@names)
    and @problem.values.size == @names.size
    and @numbers.size == items.size
    and sums.is_renumbering(@numbers, @names.size)
    and (every at, item in items {
      @names[@numbers[at]] == item.name and @problem.values[@numbers[at]] == item.value
    })
    and are_needs_of(items, @names, @problem.needs)
}

// The marks are on just the listed names. Each of those has a number, and is in only one list.
spec fn are_demands_of<N: Ordered + Owned>(
  names: [N],
  required: [N],
  ruled_out: [N],
  wanted: Demands,
) -> Bool {
  wanted.is_required.size == names.size
    and wanted.is_ruled_out.size == names.size
    and (every name in required { names.has(name) })
    and (every name in ruled_out { names.has(name) })
    and every number, name in names {
      wanted.is_required[number] == required.has(name)
        and wanted.is_ruled_out[number] == ruled_out.has(name)
        and not (wanted.is_required[number] and wanted.is_ruled_out[number])
    }
}

// `mentions` has every item's name, and then the needs of the first `count` items.
spec fn has_mentions<N: Ordered + Owned>(items: [Item<N>], count: Int, mentions: [N]) -> Bool {
  0 <= count <= items.size
    and mentions.size == items.size + needs_before(items, count)
    and (every at, item in items { is_alike(mentions[at], item.name) })
    and every at in 0..count {
      needs_before(items, at) + items[at].needs.size <= needs_before(items, count)
        and every step, name in items[at].needs {
          is_alike(mentions[items.size + needs_before(items, at) + step], name)
        }
    }
}

// A NaN is only identical to itself, and 0 is only equal to -0.
spec fn is_alike<N: Ordered>(a: N, b: N) -> Bool { a == b or identical(a, b) }

spec fn is_mentioned<N: Ordered + Owned>(items: [Item<N>], name: N) -> Bool {
  if name == name {
    is_item(items, name) or is_needed(items, name)
  } else {
    has_unordered_name(items)
  }
}

spec fn needs_before<N: Owned>(items: [Item<N>], count: Int) -> Int {
  require 0 <= count <= items.size
  claim result >= 0

  if count == 0 { 0 } else { needs_before(items, count - 1) + items[count - 1].needs.size }
}

spec fn are_needs_of<N: Ordered + Owned>(
  items: [Item<N>],
  names: [N],
  needs: [closure.Need],
) -> Bool {
  opaque

  (every need in needs { is_need_of(items, names, need) }) and every item in items {
    every name in item.needs { has_need(names, needs, item.name, name) }
  }
}

spec fn has_need<N: Ordered + Owned>(
  names: [N],
  needs: [closure.Need],
  item: N,
  prerequisite: N,
) -> Bool {
  any need in needs {
    need.item < names.size
      and need.prerequisite < names.size
      and names[need.item] == item
      and names[need.prerequisite] == prerequisite
  }
}

spec fn is_need_of<N: Ordered + Owned>(items: [Item<N>], names: [N], need: closure.Need) -> Bool {
  need.item < names.size and need.prerequisite < names.size and any item in items {
    item.name == names[need.item] and item.needs.has(names[need.prerequisite])
  }
}

proof fn numbered_items_are_well_formed<N: Ordered + Owned>(
  items: [Item<N>],
  listed: NumberedItems<N>,
) {
  require listed.stands_for(items)

  claim every name in listed.names { is_item(items, name) }
  claim is_well_formed(items)
}

proof fn the_gains_are_the_same<N: Ordered + Owned>(items: [Item<N>], listed: NumberedItems<N>) {
  require listed.stands_for(items)

  claim gains_of(items) == closure.gains_of(listed.problem)

  sums.sum_renumbered(
    listed.numbers,
    items.map(item => max(item.value, 0)),
    listed.problem.values.map(value => max(value, 0)),
  )
}

// `chosen` and `is_in` are one subset, by name and by number.
proof fn a_subset_is_the_same<N: Ordered + Owned>(
  items: [Item<N>],
  listed: NumberedItems<N>,
  chosen: [N],
  is_in: [Bool],
) {
  require listed.stands_for(items), is_in.size == listed.names.size
  require every number, name in listed.names { is_in[number] == chosen.has(name) }

  claim is_closed(items, chosen) == closure.is_closed(listed.problem, is_in)
  claim worth_of(items, chosen) == closure.worth_of(listed.problem, is_in)

  sums.sum_renumbered(
    listed.numbers,
    items.map(item => if chosen.has(item.name) { item.value } else { 0 }),
    range_list(0, is_in.size)
      .map(number => if is_in[number] { listed.problem.values[number] } else { 0 }),
  )
}

proof fn a_subset_is_allowed_alike<N: Ordered + Owned>(
  items: [Item<N>],
  required: [N],
  ruled_out: [N],
  listed: NumberedItems<N>,
  wanted: Demands,
  chosen: [N],
  is_in: [Bool],
) {
  require listed.stands_for(items), are_demands_of(listed.names, required, ruled_out, wanted)
  require is_in.size == listed.names.size
  require every number, name in listed.names { is_in[number] == chosen.has(name) }

  claim is_allowed(items, chosen, required, ruled_out)
    == demands.is_allowed(listed.problem, wanted, is_in)
  claim worth_of(items, chosen) == closure.worth_of(listed.problem, is_in)

  a_subset_is_the_same(items, listed, chosen, is_in)
}

proof fn a_need_by_number_is_one_by_name<N: Ordered + Owned>(
  items: [Item<N>],
  listed: NumberedItems<N>,
  item: Size,
  need: Size,
) {
  require listed.stands_for(items), demands.depends_on(listed.problem, item, need)

  claim depends_on(items, listed.names[item], listed.names[need])

  prove every chosen: List<N> {
    if is_closed(items, chosen) and chosen.has(listed.names[item]) {
      chosen.has(listed.names[need])
    }
  } by {
    a_subset_is_the_same(items, listed, chosen, listed.names.map(name => chosen.has(name)))
  }
}

proof fn too_costly_by_number_is_so_by_name<N: Ordered + Owned>(
  items: [Item<N>],
  required: [N],
  ruled_out: [N],
  listed: NumberedItems<N>,
  wanted: Demands,
) {
  require listed.stands_for(items), are_demands_of(listed.names, required, ruled_out, wanted)
  require demands.is_too_costly(listed.problem, wanted)

  claim required.size > 0 and is_too_costly(items, required, ruled_out)

  prove every chosen: List<N> {
    if is_allowed(items, chosen, required, ruled_out) { worth_of(items, chosen) < Int.min_value() }
  } by {
    is_in = listed.names.map(name => chosen.has(name))
    a_subset_is_allowed_alike(items, required, ruled_out, listed, wanted, chosen, is_in)
  }
}

proof fn the_best_by_number_is_best_by_name<N: Ordered + Owned>(
  items: [Item<N>],
  required: [N],
  ruled_out: [N],
  listed: NumberedItems<N>,
  wanted: Demands,
  choice: closure.Choice,
  subset: Subset<N>,
) {
  require listed.stands_for(items), are_demands_of(listed.names, required, ruled_out, wanted)
  require demands.is_best(listed.problem, wanted, choice)
  require demands.is_smallest(listed.problem, wanted, choice), subset.value == choice.value
  require every name in subset.items { listed.names.has(name) }
  require every number, name in listed.names { choice.is_chosen[number] == subset.items.has(name) }

  claim is_best_allowed(items, subset, required, ruled_out)

  a_subset_is_allowed_alike(
    items, required, ruled_out, listed, wanted, subset.items, choice.is_chosen,
  )
  prove every other: List<N> {
    if is_allowed(items, other, required, ruled_out) {
      worth_of(items, other) < subset.value
        or (worth_of(items, other) == subset.value
          and every name in subset.items { other.has(name) })
    }
  } by {
    is_in = listed.names.map(name => other.has(name))
    a_subset_is_allowed_alike(items, required, ruled_out, listed, wanted, other, is_in)
  }
}
