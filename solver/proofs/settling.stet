// Why the best of the undecided items, with those that are forced in, is the best that's allowed.
part of demands

// `is_found` is the smallest closed subset that has the given items.
spec fn are_prerequisites(problem: Problem, is_given: [Bool], is_found: [Bool]) -> Bool {
  closure.is_closed(problem, is_found) and has_all(is_found, is_given) and every other: List<Bool> {
    if closure.is_closed(problem, other) and has_all(other, is_given) { has_all(other, is_found) }
  }
}

// `is_found` is all that's outside the largest closed subset that has none of the given items.
spec fn are_dependents(problem: Problem, is_given: [Bool], is_found: [Bool]) -> Bool {
  is_found.size == problem.values.size
    and has_all(is_found, is_given)
    and (every need in problem.needs {
      if is_found[need.prerequisite] { is_found[need.item] }
    })
    and every other: List<Bool> {
      if closure.is_closed(problem, other) and has_none(other, is_given) {
        has_none(other, is_found)
      }
    }
}

// Every closed subset that has this item has one that's ruled out.
spec fn is_blocked(problem: Problem, is_ruled_out: [Bool], item: Size) -> Bool {
  is_ruled_out.size == problem.values.size
    and item < problem.values.size
    and every other: List<Bool> {
      if closure.is_closed(problem, other) and other[item] { not has_none(other, is_ruled_out) }
    }
}

spec fn is_rest_of(
  problem: Problem,
  is_forced_in: [Bool],
  is_forced_out: [Bool],
  open: Problem,
) -> Bool {
  open.values.size == problem.values.size
    and is_forced_in.size == problem.values.size
    and is_forced_out.size == problem.values.size
    and (every item, value in problem.values {
      open.values[item] == if is_forced_in[item] or is_forced_out[item] { 0 } else { value }
    })
    and (every need in open.needs {
      problem.needs.has(need)
        and not is_forced_out[need.item]
        and not is_forced_in[need.prerequisite]
    })
    and every need in problem.needs {
      is_forced_out[need.item] or is_forced_in[need.prerequisite] or open.needs.has(need)
    }
}

proof fn the_rest_gains_no_more(
  problem: Problem,
  is_forced_in: [Bool],
  is_forced_out: [Bool],
  open: Problem,
) {
  require is_rest_of(problem, is_forced_in, is_forced_out, open)

  claim closure.gains_of(open) <= closure.gains_of(problem)
}

proof fn no_subset_beats_the_gains(problem: Problem, is_in: [Bool]) {
  require is_in.size == problem.values.size

  claim closure.worth_of(problem, is_in) <= closure.gains_of(problem)
}

// An allowed subset is the items that are forced in, and a closed subset of the undecided ones.
proof fn an_allowed_subset_splits(
  problem: Problem,
  is_forced_in: [Bool],
  is_forced_out: [Bool],
  open: Problem,
  whole: [Bool],
  extra: [Bool],
) {
  require is_rest_of(problem, is_forced_in, is_forced_out, open), closure.is_closed(problem, whole)
  require has_all(whole, is_forced_in), has_none(whole, is_forced_out), extra.size == whole.size
  require every item in 0..whole.size { extra[item] == (whole[item] and not is_forced_in[item]) }

  claim closure.is_closed(open, extra)
  claim closure.worth_of(problem, whole)
    == closure.worth_of(problem, is_forced_in) + closure.worth_of(open, extra)
}

// Leaving out the decided items would lose nothing, and the choice is the smallest.
proof fn only_undecided_items_are_chosen(
  problem: Problem,
  demands: Demands,
  is_forced_in: [Bool],
  is_forced_out: [Bool],
  open: Problem,
  rest: Choice,
) {
  require are_dependents(problem, demands.is_ruled_out, is_forced_out),
    is_rest_of(problem, is_forced_in, is_forced_out, open)
  require closure.is_best(open, rest), closure.is_smallest(open, rest)

  claim has_none(rest.is_chosen, is_forced_in) and has_none(rest.is_chosen, is_forced_out)

  trimmed = range_list(0, is_forced_in.size)
    .map(item => rest.is_chosen[item] and not is_forced_in[item] and not is_forced_out[item])
  prove closure.is_closed(open, trimmed)
}

proof fn the_best_of_the_rest_is_best(
  problem: Problem,
  demands: Demands,
  is_forced_in: [Bool],
  is_forced_out: [Bool],
  open: Problem,
  rest: Choice,
  is_chosen: [Bool],
) {
  require are_prerequisites(problem, demands.is_required, is_forced_in)
  require are_dependents(problem, demands.is_ruled_out, is_forced_out),
    has_none(is_forced_out, demands.is_required)
  require is_rest_of(problem, is_forced_in, is_forced_out, open)
  require closure.is_best(open, rest),
    closure.is_smallest(open, rest),
    is_chosen.size == is_forced_in.size
  require every item in 0..is_forced_in.size {
    is_chosen[item] == (is_forced_in[item] or rest.is_chosen[item])
  }

  spec worth = closure.worth_of(problem, is_chosen)
  claim is_allowed(problem, demands, is_chosen) and every other: List<Bool> {
    if is_allowed(problem, demands, other) and closure.worth_of(problem, other) >= worth {
      closure.worth_of(problem, other) == worth and has_all(other, is_chosen)
    }
  }

  is_possible = is_forced_out.map(is_lost => not is_lost)
  prove closure.is_closed(problem, is_possible) and has_all(is_possible, demands.is_required)
  prove has_none(is_forced_in, is_forced_out)
  only_undecided_items_are_chosen(problem, demands, is_forced_in, is_forced_out, open, rest)
  prove is_allowed(problem, demands, is_chosen)
  an_allowed_subset_splits(problem, is_forced_in, is_forced_out, open, is_chosen, rest.is_chosen)
  prove every other: List<Bool> {
    if is_allowed(problem, demands, other) and closure.worth_of(problem, other) >= worth {
      closure.worth_of(problem, other) == worth and has_all(other, is_chosen)
    }
  } by {
    extra = range_list(0, other.size).map(item => other[item] and not is_forced_in[item])
    an_allowed_subset_splits(problem, is_forced_in, is_forced_out, open, other, extra)
  }
}
