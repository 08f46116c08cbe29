// Finds the most valuable closed subset of numbered items, as a minimum cut.
//
// A helper source feeds each item its gain, each item drains its cost to a helper sink, and an
// unlimited link leads from an item to each of its prerequisites. No cut can have such a link, so a
// cut's source side is closed. Its capacity is the gains that are left out plus the costs that are
// taken on, so the smallest cut is the best subset.
part proofs/reduction

import ./counting { Work }
import ./dinic { Link }
import ./parts
import ./sums

pub data Need { item: Size, prerequisite: Size }

pub data Problem { values: List<Int>, needs: List<Need> }
  where every need in needs { need.item < values.size and need.prerequisite < values.size }

pub data Choice { value: Int, is_chosen: List<Bool> }

// Returns the smallest of the best subsets, or none if the sum of the gains doesn't fit in an Int.
pub fn solve(problem: Problem, edit work: Work) -> Choice? {
  claim if result is some(choice) { is_best(problem, choice) and is_smallest(problem, choice) }
  claim (result is none) == (gains_of(problem) > Int.max_value())
  claim work.since(old work)
    <= 1000 * (problem.values.size + 1) * (problem.values.size + 1)
      * (problem.values.size + problem.needs.size + 1)
  claim never panics
  claim terminates

  count = problem.values.size
  (source, sink) = (count, count + 1)
  var roles = List.filled(count, dinic.Role.inner), gains = 0
  roles.extend([:source, :sink])
  var links = problem.needs.map(need => {
    Link { from: need.item, to: need.prerequisite, capacity: dinic.unlimited }
  })

  spec var spots: [Size] = []
  for item, value in problem.values {
    invariant gains == problem.values[..item].sum(done => max(done, 0))
    invariant spots.size == item and are_links_of(problem, links, spots)

    spec spots = spots + [links.size]
    if value > 0 {
      gains = try gains.checked_add(value)
      links.push(Link { from: source, to: item, capacity: u64(value) })
    } else if value < 0 {
      links.push(Link { from: item, to: sink, capacity: u64(-i128(value)) })
    }
  }

  proof the_empty_subset_is_a_narrow_cut(problem, roles, links, spots)
  outcome = parts.solve(roles, links, none, edit work) else panic("the flow is at most the gains")
  choice = Choice { value: gains - outcome.value, is_chosen: outcome.is_reached[..count] }
  proof a_right_outcome_is_the_best_choice(problem, roles, links, spots, outcome, choice)
  if not confirms(problem, choice, outcome.flows[..problem.needs.size]) {
    panic("the solver's own subset failed its check")
  }

  choice
}

// Checks a choice in linear time. Each need's flow is read as a payment from the item to its
// prerequisite. A closed subset pays nothing to an item outside it, so payments can only add to its
// worth. If they add nothing to the chosen one's, and leave every chosen item with a balance of at
// least 0 and every other with at most 0, then no closed subset is worth more.
fn confirms(problem: Problem, choice: Choice, payments: [Int]) -> Bool {
  require choice.is_chosen.size == problem.values.size, payments.size == problem.needs.size
  claim if result { is_best(problem, choice) }
  claim result == is_paid_for(problem, choice, payments)
  claim never panics

  is_chosen = choice.is_chosen
  var balances = problem.values.map(value => i128(value))
  for at, need in problem.needs {
    invariant every item, balance in balances { balance == balance_of(problem, payments, at, item) }
    invariant every done in 0..at { is_fair(problem.needs[done], payments[done], is_chosen) }

    payment = payments[at]
    if payment < 0 { return false }
    if is_chosen[need.item] and not is_chosen[need.prerequisite] { return false }
    if is_chosen[need.item] != is_chosen[need.prerequisite] and payment > 0 { return false }
    balances[need.item] -= payment
    balances[need.prerequisite] += payment
  }

  var worth: i128 = 0
  for item, value in problem.values {
    if is_chosen[item] {
      if balances[item] < 0 { return false }
      worth += value
    } else if balances[item] > 0 {
      return false
    }
  }

  prove every other: List<Bool> {
    if is_closed(problem, other) { worth_of(problem, other) <= worth_of(problem, is_chosen) }
  } by {
    payments_bound_the_worth(problem, payments, is_chosen, other)
  }

  worth == choice.value
}

// The subset has all of its own prerequisites.
pub spec fn is_closed(problem: Problem, is_in: [Bool]) -> Bool {
  is_in.size == problem.values.size and every need in problem.needs {
    if is_in[need.item] { is_in[need.prerequisite] }
  }
}

pub spec fn gains_of(problem: Problem) -> Int { problem.values.sum(value => max(value, 0)) }

pub spec fn worth_of(problem: Problem, is_in: [Bool]) -> Int {
  require is_in.size == problem.values.size

  range_list(0, is_in.size).sum(item => if is_in[item] { problem.values[item] } else { 0 })
}

pub spec fn is_best(problem: Problem, choice: Choice) -> Bool {
  is_closed(problem, choice.is_chosen)
    and worth_of(problem, choice.is_chosen) == choice.value
    and every other: List<Bool> {
      if is_closed(problem, other) { worth_of(problem, other) <= choice.value }
    }
}

// Every other subset that's as good contains this one.
pub spec fn is_smallest(problem: Problem, choice: Choice) -> Bool {
  every other: List<Bool> {
    if is_closed(problem, other) and worth_of(problem, other) >= choice.value {
      every item in 0..other.size {
        if choice.is_chosen.get(item) == true { other[item] }
      }
    }
  }
}

// All that `confirms` asks for.
spec fn is_paid_for(problem: Problem, choice: Choice, payments: [Int]) -> Bool {
  require choice.is_chosen.size == problem.values.size, payments.size == problem.needs.size

  (every at, need in problem.needs { is_fair(need, payments[at], choice.is_chosen) })
    and (every item, is_chosen in choice.is_chosen {
      if is_chosen {
        balance_of(problem, payments, payments.size, item) >= 0
      } else {
        balance_of(problem, payments, payments.size, item) <= 0
      }
    })
    and worth_of(problem, choice.is_chosen) == choice.value
}

spec fn is_fair(need: Need, payment: Int, is_chosen: [Bool]) -> Bool {
  require need.item < is_chosen.size, need.prerequisite < is_chosen.size

  payment >= 0
    and (if is_chosen[need.item] { is_chosen[need.prerequisite] })
    and if is_chosen[need.item] != is_chosen[need.prerequisite] { payment == 0 }
}

// An item's value, once the first `count` payments are made.
spec fn balance_of(problem: Problem, payments: [Int], count: Int, item: Int) -> Int {
  require count <= payments.size, count <= problem.needs.size, 0 <= item < problem.values.size

  problem.values[item]
    + sums.total_at(problem.needs.map(need => need.prerequisite), payments, count, item)
    - sums.total_at(problem.needs.map(need => need.item), payments, count, item)
}

// A subset's balances add up to its worth, plus what it's paid, less what it pays.
proof fn sum_of_balances(problem: Problem, payments: [Int], is_in: [Bool]) {
  require payments.size == problem.needs.size, is_in.size == problem.values.size

  claim range_list(0, is_in.size)
      .sum(item => if is_in[item] { balance_of(problem, payments, payments.size, item) } else { 0 })
    == worth_of(problem, is_in)
      + range_list(0, payments.size)
        .sum(at => if is_in[problem.needs[at].prerequisite] { payments[at] } else { 0 })
      - range_list(0, payments.size)
        .sum(at => if is_in[problem.needs[at].item] { payments[at] } else { 0 })

  sums.sum_by_node(problem.needs.map(need => need.prerequisite), payments, payments.size, is_in)
  sums.sum_by_node(problem.needs.map(need => need.item), payments, payments.size, is_in)
}

proof fn payments_bound_the_worth(
  problem: Problem,
  payments: [Int],
  is_chosen: [Bool],
  other: [Bool],
) {
  require payments.size == problem.needs.size,
    is_closed(problem, is_chosen),
    is_closed(problem, other)
  require every at, need in problem.needs {
    payments[at] >= 0
      and if is_chosen[need.item] != is_chosen[need.prerequisite] { payments[at] == 0 }
  }

  require every item in 0..problem.values.size {
    if is_chosen[item] {
      balance_of(problem, payments, payments.size, item) >= 0
    } else {
      balance_of(problem, payments, payments.size, item) <= 0
    }
  }

  claim worth_of(problem, other) <= worth_of(problem, is_chosen)

  sum_of_balances(problem, payments, is_chosen)
  sum_of_balances(problem, payments, other)
}
