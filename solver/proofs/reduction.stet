// Why the smallest cut of a problem's links is its best subset.
part of closure

// The needs' links come first. Then each item so far has a link at its entry in `spots`, unless its
// value is 0.
spec fn are_links_of(problem: Problem, links: [Link], spots: [Size]) -> Bool {
  (source, sink) = (problem.values.size, problem.values.size + 1)
  spots.size <= problem.values.size
    and problem.needs.size <= links.size <= problem.needs.size + spots.size
    and (every at, need in problem.needs {
      links[at].from == need.item
        and links[at].to == need.prerequisite
        and links[at].capacity == dinic.unlimited
    })
    and (every item, spot in spots {
      if problem.values[item] != 0 {
        problem.needs.size <= spot < links.size and item_of(links[spot]) == item
      }
    })
    and every at in problem.needs.size..links.size {
      item_of(links[at]) < spots.size
        and spots[item_of(links[at])] == at
        and links[at].capacity == problem.values[item_of(links[at])].abs()
        and if problem.values[item_of(links[at])] > 0 {
          links[at].from == source
        } else {
          links[at].to == sink and links[at].capacity > 0
        }
    }
}

// The end of a gain's or a cost's link that isn't a helper.
spec fn item_of(link: Link) -> Size { min(link.from, link.to) }

spec fn is_reduction(problem: Problem, roles: [dinic.Role], links: [Link], spots: [Size]) -> Bool {
  count = problem.values.size
  spots.size == count
    and are_links_of(problem, links, spots)
    and roles.size == count + 2
    and (every item in 0..count { roles[item] == :inner })
    and roles[count] == :source
    and roles[count + 1] == :sink
}

// A closed subset's cut has the gains that it leaves out, and the costs that it takes on.
proof fn a_closed_subset_is_a_cut(
  problem: Problem,
  roles: [dinic.Role],
  links: [Link],
  spots: [Size],
  is_in: [Bool],
) {
  require is_reduction(problem, roles, links, spots), is_closed(problem, is_in)

  spec side = is_in + [true, false]
  claim dinic.is_side(roles, side)
  claim dinic.capacity_of(links, side) == gains_of(problem) - worth_of(problem, is_in)

  rest = links[problem.needs.size..]
  owners = rest.map(link => item_of(link))
  amounts = rest.map(link => if dinic.leaves(link, side) { Int(link.capacity) } else { 0 })
  sums.sum_by_node(owners, amounts, rest.size, is_in.map(_ => true))
  prove every item, value in problem.values {
    sums.total_at(owners, amounts, rest.size, item)
      == max(value, 0) - if is_in[item] { value } else { 0 }
  } by {
    sums.total_with_one_more(owners, amounts, 0, rest.size, spots[item] - problem.needs.size, item)
  }

  prove amounts.sum()
    == range_list(0, is_in.size).sum(item => sums.total_at(owners, amounts, rest.size, item))
  prove amounts.sum() == gains_of(problem) - worth_of(problem, is_in)
  prove links[..problem.needs.size].sum(link => if dinic.leaves(link, side) {
    link.capacity
  } else {
    0
  }) == 0
}

proof fn the_empty_subset_is_a_narrow_cut(
  problem: Problem,
  roles: [dinic.Role],
  links: [Link],
  spots: [Size],
) {
  require is_reduction(problem, roles, links, spots), gains_of(problem) <= Int.max_value()

  // `is_too_wide` only speaks of sides that fit in a List.
  require roles.size <= Size.max_items()

  claim dinic.are_within(links, roles.size) and not dinic.is_too_wide(roles, links)

  a_closed_subset_is_a_cut(problem, roles, links, spots, problem.values.map(_ => false))
}

// What the needs' flows leave an item with is the room that's left on its own link.
proof fn a_balance_is_what_is_left(
  problem: Problem,
  roles: [dinic.Role],
  links: [Link],
  spots: [Size],
  flows: [Int],
  item: Int,
) {
  require is_reduction(problem, roles, links, spots),
    dinic.is_flow(roles, links, flows),
    0 <= item < problem.values.size

  spec value = problem.values[item]
  claim balance_of(problem, flows[..problem.needs.size], problem.needs.size, item)
    == if value > 0 {
      value - flows[spots[item]]
    } else if value < 0 {
      value + flows[spots[item]]
    } else {
      0
    }

  (froms, tos) = (links.map(link => link.from), links.map(link => link.to))
  needs = problem.needs.size
  sums.total_with_one_more(froms, flows, needs, links.size, spots[item], item)
  sums.total_with_one_more(tos, flows, needs, links.size, spots[item], item)
  prove sums.total_at(froms, flows, needs, item)
    == sums.total_at(problem.needs.map(need => need.item), flows[..needs], needs, item)
  prove dinic.net_outflow(links, flows, item) == 0
}

proof fn a_right_outcome_is_the_best_choice(
  problem: Problem,
  roles: [dinic.Role],
  links: [Link],
  spots: [Size],
  outcome: dinic.Outcome,
  choice: Choice,
) {
  require is_reduction(problem, roles, links, spots), outcome.is_right(roles, links)
  require choice.value == gains_of(problem) - outcome.value,
    choice.is_chosen == outcome.is_reached[..problem.values.size]

  spec payments = outcome.flows[..problem.needs.size]
  claim is_paid_for(problem, choice, payments) and is_smallest(problem, choice)

  a_closed_subset_is_a_cut(problem, roles, links, spots, choice.is_chosen)
  prove every item, is_chosen in choice.is_chosen {
    if is_chosen {
      balance_of(problem, payments, payments.size, item) >= 0
    } else {
      balance_of(problem, payments, payments.size, item) <= 0
    }
  } by {
    a_balance_is_what_is_left(problem, roles, links, spots, outcome.flows, item)
  }

  prove every other: List<Bool> {
    if is_closed(problem, other) and worth_of(problem, other) >= choice.value {
      every item in 0..other.size {
        if choice.is_chosen[item] { other[item] }
      }
    }
  } by {
    a_closed_subset_is_a_cut(problem, roles, links, spots, other)
  }
}
