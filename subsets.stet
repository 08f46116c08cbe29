// Finds the most valuable subset of items that has all of its own prerequisites.
part of maxflow

// Something that may be chosen, but only with all the items that it needs. A positive value is a
// gain, and a negative one is a cost. Items that need each other are chosen together or not at all.
pub data Item<N: Owned> { name: N, value: Int, needs: List<N> = [] }

// `items` has the names of the chosen items, in ascending order.
pub data Subset<N: Owned> { value: Int, items: List<N> }

// `unknown_item` is a prerequisite that isn't among the items. Taking it to be free would let a
// misspelled name hide a cost. `not_an_item` is such a name in `required` or `ruled_out`.
// `needs_ruled_out` has a required item, and a ruled-out one that it needs, directly or not.
pub type SubsetError<N: Owned> =
  | repeated_item(N)
  | unknown_item(N)
  | unordered_item
  | overflow
  | not_an_item(N)
  | in_both_lists(N)
  | needs_ruled_out(N, N)
  | too_costly

SubsetError<N: Owned + Shown> is Shown {
  fn text(self) -> Text {
    match self {
      :repeated_item(name) => "two items are named {name}"
      :unknown_item(name) => "{name} is needed, but isn't an item"
      :unordered_item => "an item's name isn't equal to itself, as with a NaN"
      :overflow => "the sum of the gains is too large for an Int"
      :not_an_item(name) => "{name} is required or ruled out, but isn't an item"
      :in_both_lists(name) => "{name} is both required and ruled out"
      :needs_ruled_out(name, need) => "{name} is required, but needs {need}, which is ruled out"
      :too_costly => "the best subset's value is too far below 0 for an Int"
    }
  }
}

// Finds the most valuable subset that has all of its own prerequisites, every item that's required
// and none that's ruled out. It may be the empty one, and required items can make its value
// negative. Where several tie, it's the one that all the others contain. The two lists may be in
// any order, and may repeat a name.
pub fn best_subset<N: Ordered + Copy + Owned>(
  items: [Item<N>],
  required: [N] = [],
  ruled_out: [N] = [],
) -> Subset<N> fails SubsetError<N> {
  claim if succeeds {
    is_best_allowed(items, result, required, ruled_out) and numbering.ascends(result.items)
  }

  // This follows from the claim above. It saves a caller who gives no lists from proving that.
  claim if succeeds and required.is_empty() and ruled_out.is_empty() {
    is_best(items, result) and is_smallest(items, result)
  }

  claim never panics
  claim terminates

  // Bad input is refused, and nothing else is. The failure names something that's really at fault.
  claim if succeeds { is_well_formed(items) and gains_of(items) <= Int.max_value() }
  claim if succeeds {
    every name in ruled_out { is_item(items, name) }
  }

  claim if fails :repeated_item(name) { is_repeated(items, name) }
  claim if fails :unknown_item(name) { is_needed(items, name) and not is_item(items, name) }
  claim (fails :unordered_item)
    == (has_unordered_name(items) or any name in required + ruled_out { name != name })
  claim if fails :overflow { gains_of(items) > Int.max_value() }
  claim if fails :not_an_item(name) {
    (required.has(name) or ruled_out.has(name)) and not is_item(items, name)
  }

  claim if fails :in_both_lists(name) { required.has(name) and ruled_out.has(name) }
  claim if fails :needs_ruled_out(name, need) {
    required.has(name) and ruled_out.has(need) and name != need and depends_on(items, name, need)
  }

  claim if fails :too_costly {
    required.size > 0 and is_too_costly(items, required, ruled_out)
  }

  if required.any(name => name != name) or ruled_out.any(name => name != name) {
    fail :unordered_item
  }

  listed = number_items(items)
  proof numbered_items_are_well_formed(items, listed)
  proof the_gains_are_the_same(items, listed)
  wanted = number_demands(listed.names, required, ruled_out)
  var work = Work.new()
  choice = demands.solve(listed.problem, wanted, edit work) catch refusal {
    match refusal {
      :overflow => fail :overflow
      :needs_ruled_out(item, need) => {
        proof a_need_by_number_is_one_by_name(items, listed, item, need)
        fail :needs_ruled_out(listed.names[item], listed.names[need])
      }
      :too_costly => {
        proof too_costly_by_number_is_so_by_name(items, required, ruled_out, listed, wanted)
        fail :too_costly
      }
    }
  }

  subset = Subset { value: choice.value, items: numbering.marked(listed.names, choice.is_chosen) }
  proof the_best_by_number_is_best_by_name(
    items, required, ruled_out, listed, wanted, choice, subset,
  )
  subset
}

fn number_demands<N: Ordered + Copy + Owned>(names: [N], required: [N], ruled_out: [N]) -> Demands
    fails SubsetError<N> {
  proved require numbering.ascends(names)
  proved require (every name in required { name == name }), every name in ruled_out { name == name }
  claim if succeeds { are_demands_of(names, required, ruled_out, result) }
  claim if fails error {
    match error {
      :not_an_item(name) => (required.has(name) or ruled_out.has(name)) and not names.has(name)
      :in_both_lists(name) => required.has(name) and ruled_out.has(name)
      else => false
    }
  }

  is_required = numbering.marks_for(names, required) catch e { fail :not_an_item(e.name) }
  is_ruled_out = numbering.marks_for(names, ruled_out) catch e { fail :not_an_item(e.name) }
  for number, name in names {
    if is_required[number] and is_ruled_out[number] { fail :in_both_lists(name) }
  }

  Demands { is_required, is_ruled_out }
}

// Item number n in `problem` is `names[n]`, and the user's item at position p is number
// `numbers[p]`.
type NumberedItems<N: Owned> {
  names: List<N>,
  problem: closure.Problem,
  numbers: ProofOnly<List<Size>>,
}

fn number_items<N: Ordered + Copy + Owned>(items: [Item<N>]) -> NumberedItems<N>
    fails SubsetError<N> {
  claim if succeeds { result.stands_for(items) }
  claim if fails :repeated_item(name) { is_repeated(items, name) }
  claim if fails :unknown_item(name) { is_needed(items, name) and not is_item(items, name) }
  claim (fails :unordered_item) == has_unordered_name(items)
  claim never fails :overflow

  found = numbering.number(mentions_in(items)) else fail :unordered_item
  var values = List<Int?>.filled(found.names.size, none)
  for at, item in items {
    invariant every done in 0..at { values[found.numbers[done]] == items[done].value }
    invariant found.numbers[..at].all_distinct(number => number)
    invariant every number, value in values {
      if value is not none {
        any done in 0..at { found.numbers[done] == number }
      }
    }

    number = found.numbers[at]
    if values[number] is not none { fail :repeated_item(item.name) }
    values[number] = item.value
  }

  if values.find(none) is some(number) { fail :unknown_item(found.names[number]) }
  spec numbers = found.numbers[..items.size]
  prove sums.is_renumbering(numbers, found.names.size)
  needs = needs_of(items, found)
  prove are_needs_of(items, found.names, needs)
  problem = closure.Problem {
    values: values.map(value => value else panic("each has a value")),
    needs,
  }

  prove every at, item in items { found.names[numbers[at]] == item.name }
  prove every at, item in items { problem.values[numbers[at]] == item.value }
  NumberedItems { names: found.names, problem, numbers: proof_only(numbers) }
}

// The items' names, and then the needs of each item in turn.
fn mentions_in<N: Ordered + Copy + Owned>(items: [Item<N>]) -> List<N> {
  claim has_mentions(items, items.size, result)
  claim every name in result { is_mentioned(items, name) }

  var mentions = items.map(item => item.name)
  for item in items { mentions.extend(item.needs) }

  mentions
}

fn needs_of<N: Ordered + Owned>(
  items: [Item<N>],
  found: numbering.Numbering<N>,
) -> List<closure.Need> {
  spec is_numbered = numbering.ascends(found.names)
    and (every number in found.numbers { number < found.names.size })
    and has_mentions(items, items.size, found.numbers.map(number => found.names[number]))

  claim if is_numbered { are_needs_of(items, found.names, result) }

  var needs = List<closure.Need>()
  for at, item in items {
    invariant needs.size == needs_before(items, at)
    invariant if is_numbered {
      every done in 0..at {
        every name in items[done].needs { has_need(found.names, needs, items[done].name, name) }
      }
    }

    for step, _ in item.needs {
      invariant needs.size == needs_before(items, at) + step
      invariant if is_numbered {
        (every need in needs { is_need_of(items, found.names, need) })
          and every done in 0..step { has_need(found.names, needs, item.name, item.needs[done]) }
      }

      prerequisite = found.numbers[items.size + needs.size]
      needs.push(closure.Need { item: found.numbers[at], prerequisite })
    }
  }

  needs
}
