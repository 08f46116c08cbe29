// Finds the most valuable closed subset of numbered items, as a minimum cut.
//
// A helper source feeds each item its gain, each item drains its cost to a helper sink, and an
// unlimited link leads from an item to each of its prerequisites. No cut can have such a link, so a
// cut's source side is closed. Its capacity is the gains that are left out plus the costs that are
// taken on, so the smallest cut is the best subset.
import ./dinic { Link }

pub data Need { item: Size, prerequisite: Size }

pub data Problem { values: List<Int>, needs: List<Need> }
  where every need in needs { need.item < values.size and need.prerequisite < values.size }

pub data Choice { value: Int, is_chosen: List<Bool> }

// Returns the smallest of the best subsets, or none if the sum of the gains doesn't fit in an Int.
pub fn solve(problem: Problem) -> Choice? {
  count = problem.values.size
  (source, sink) = (count, count + 1)
  var roles = List.filled(count, dinic.Role.inner), gains = 0
  roles.extend([:source, :sink])
  var links = problem.needs.map(need => {
    Link { from: need.item, to: need.prerequisite, capacity: dinic.unlimited }
  })

  for item, value in problem.values {
    if value > 0 {
      gains = try gains.checked_add(value)
      links.push(Link { from: source, to: item, capacity: u64(value) })
    } else if value < 0 {
      links.push(Link { from: item, to: sink, capacity: u64(-i128(value)) })
    }
  }

  outcome = dinic.solve(roles, links) else panic("the flow is at most the gains")
  choice = Choice { value: gains - outcome.value, is_chosen: outcome.is_reached[..count] }
  if not confirms(problem, choice, outcome.flows[..problem.needs.size]) {
    panic("the solver's own subset failed its check")
  }

  choice
}

// Checks a choice in linear time. Each need's flow is read as a payment from the item to its
// prerequisite. A closed subset pays nothing to an item outside it, so payments can only add to its
// worth. If they add nothing to the chosen one's, and leave every chosen item with a balance of at
// least 0 and every other with at most 0, then no closed subset is worth more.
fn confirms(problem: Problem, choice: Choice, payments: [Int]) -> Bool {
  require choice.is_chosen.size == problem.values.size, payments.size == problem.needs.size

  is_chosen = choice.is_chosen
  var balances = problem.values.map(value => i128(value))
  for at, need in problem.needs {
    payment = payments[at]
    if payment < 0 { return false }
    if is_chosen[need.item] and not is_chosen[need.prerequisite] { return false }
    if is_chosen[need.item] != is_chosen[need.prerequisite] and payment > 0 { return false }
    balances[need.item] -= payment
    balances[need.prerequisite] += payment
  }

  var worth: i128 = 0
  for item, value in problem.values {
    if is_chosen[item] {
      if balances[item] < 0 { return false }
      worth += value
    } else if balances[item] > 0 {
      return false
    }
  }

  worth == choice.value
}
