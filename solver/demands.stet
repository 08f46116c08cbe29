// Finds the most valuable closed subset of numbered items, when some are required and some are
// ruled out.
//
// All that a required item needs is forced in, and all that needs a ruled-out item is forced out.
// The items that are left are an ordinary problem. Giving the listed items unlimited links in place
// of that would send their costs through the flow, which could then overflow although the answer
// fits.
part proofs/settling

import ./closure { Choice, Need, Problem }
import ./counting { Work }
import ./numbered
import ./rules
import ./search

// Each list has an entry for every item.
pub data Demands { is_required: List<Bool>, is_ruled_out: List<Bool> }

// `needs_ruled_out` has a required item, and a ruled-out one that it can't do without.
pub type Refusal = overflow | needs_ruled_out(Size, Size) | too_costly

// Returns the smallest of the best subsets that meet the demands.
pub fn solve(problem: Problem, demands: Demands, edit work: Work) -> Choice fails Refusal {
  proved require has_sizes(problem, demands)
  claim if succeeds {
    is_best(problem, demands, result) and is_smallest(problem, demands, result)
  }

  claim (fails :overflow) == (closure.gains_of(problem) > Int.max_value())
  claim if fails :needs_ruled_out(item, need) {
    depends_on(problem, item, need) and demands.is_required[item] and demands.is_ruled_out[need]
  }

  claim if fails :too_costly { is_too_costly(problem, demands) }
  claim work.since(old work)
    <= 1000 * (problem.values.size + 1) * (problem.values.size + 1)
      * (problem.values.size + problem.needs.size + 1)
  claim never panics
  claim terminates

  if not demands.is_required.has(true) and not demands.is_ruled_out.has(true) {
    return closure.solve(problem, edit work) else fail :overflow
  }

  if problem.values.sum(value => i128(max(value, 0))) > Int.max_value() { fail :overflow }
  is_forced_out = with_dependents(problem, demands.is_ruled_out)
  for item, is_required in demands.is_required {
    if is_required and is_forced_out[item] {
      fail :needs_ruled_out(item, obstacle_to(item, problem, demands.is_ruled_out))
    }
  }

  is_forced_in = with_prerequisites(problem, demands.is_required)
  open = undecided(problem, is_forced_in, is_forced_out)
  proof the_rest_gains_no_more(problem, is_forced_in, is_forced_out, open)
  rest = closure.solve(open, edit work) else panic("some of the gains fit if they all do")
  is_chosen = List.filled_by(is_forced_in.size, item => is_forced_in[item] or rest.is_chosen[item])
  proof the_best_of_the_rest_is_best(
    problem, demands, is_forced_in, is_forced_out, open, rest, is_chosen,
  )
  proof no_subset_beats_the_gains(problem, is_chosen)
  value = Int.of(total_of(problem, is_chosen)) else fail :too_costly
  Choice { value, is_chosen }
}

// Leaves each item that's forced in or out with no value and no needs, so it's in no smallest best
// subset.
fn undecided(problem: Problem, is_forced_in: [Bool], is_forced_out: [Bool]) -> Problem {
  proved require is_forced_in.size == problem.values.size, is_forced_out.size == problem.values.size
  claim is_rest_of(problem, is_forced_in, is_forced_out, result)
    and result.needs.size <= problem.needs.size

  Problem {
    values: List.filled_by(is_forced_in.size, item => {
      if is_forced_in[item] or is_forced_out[item] { 0 } else { problem.values[item] }
    }),
    needs: problem.needs.filter(
      need => not is_forced_out[need.item] and not is_forced_in[need.prerequisite]
    ),
  }
}

fn total_of(problem: Problem, is_chosen: [Bool]) -> i128 {
  proved require is_chosen.size == problem.values.size
  claim result == closure.worth_of(problem, is_chosen)

  var total: i128 = 0
  for item, value in problem.values {
    if is_chosen[item] { total += value }
  }

  total
}

// Finds a ruled-out item that this one needs.
fn obstacle_to(item: Size, problem: Problem, is_ruled_out: [Bool]) -> Size {
  proved require is_blocked(problem, is_ruled_out, item)
  claim depends_on(problem, item, result) and is_ruled_out[result]
  claim never panics

  is_needed = with_prerequisites(problem, List.filled_by(is_ruled_out.size, other => other == item))
  for other in 0..is_needed.size {
    if is_needed[other] and is_ruled_out[other] { return other }
  }

  panic("an item is only forced out if it needs one that's ruled out")
}

// Marks the given items and all that they need, directly or not, in linear time.
//
// That's a plain search from several starts, and `search.from_sources` is one that's already
// proved. It takes a network and a cut, so each given item becomes a source, each need becomes an
// edge, and nothing is cut. No flow is involved.
fn with_prerequisites(problem: Problem, is_given: [Bool]) -> List<Bool> {
  proved require is_given.size == problem.values.size
  claim are_prerequisites(problem, is_given, result)
  claim never panics

  graph = numbered.Graph {
    nodes: is_given.map(is_start => numbered.Node {
      role: if is_start { :source } else { :inner },
    }),
    edges: problem.needs.map(need => {
      numbered.Edge { from: need.item, to: need.prerequisite, capacity: none }
    }),
  }

  uncut = numbered.Marks {
    is_edge_cut: List.filled(graph.edges.size, false),
    is_node_cut: List.filled(graph.nodes.size, false),
  }

  is_found = search.from_sources(graph, uncut).arrivals.map(arrival => arrival != :unreached)

  prove every at, need in problem.needs {
    if is_found[need.item] { is_found[need.prerequisite] }
  } by {
    rules.an_open_edge_leads_on(graph, uncut, at)
  }

  prove every other: List<Bool> {
    if closure.is_closed(problem, other) and has_all(other, is_given) { has_all(other, is_found) }
  } by {
    prove every item in 0..other.size {
      if not other[item] { not is_found[item] }
    } by {
      rules.nothing_outside_is_reached(graph, uncut, other, item)
    }
  }

  is_found
}

// Marks the given items and all that need them.
fn with_dependents(problem: Problem, is_given: [Bool]) -> List<Bool> {
  proved require is_given.size == problem.values.size
  claim are_dependents(problem, is_given, result)
  claim never panics

  needs = problem.needs.map(need => Need { item: need.prerequisite, prerequisite: need.item })
  backward = Problem { values: problem.values, needs }
  is_found = with_prerequisites(backward, is_given)
  prove every other: List<Bool> {
    if closure.is_closed(problem, other) and has_none(other, is_given) { has_none(other, is_found) }
  } by {
    outside = other.map(is_in => not is_in)
    prove closure.is_closed(backward, outside) and has_all(outside, is_given)
    prove has_all(outside, is_found)
  }

  is_found
}

pub spec fn has_sizes(problem: Problem, demands: Demands) -> Bool {
  demands.is_required.size == problem.values.size
    and demands.is_ruled_out.size == problem.values.size
}

// Here, as in closure.stet, `is_in` is any subset.
pub spec fn is_allowed(problem: Problem, demands: Demands, is_in: [Bool]) -> Bool {
  closure.is_closed(problem, is_in)
    and has_all(is_in, demands.is_required)
    and has_none(is_in, demands.is_ruled_out)
}

// This and the next are closure.stet's two, but among just the subsets that are allowed.
pub spec fn is_best(problem: Problem, demands: Demands, choice: Choice) -> Bool {
  is_allowed(problem, demands, choice.is_chosen)
    and closure.worth_of(problem, choice.is_chosen) == choice.value
    and every other: List<Bool> {
      if is_allowed(problem, demands, other) { closure.worth_of(problem, other) <= choice.value }
    }
}

// Every other allowed subset that's as good contains this one.
pub spec fn is_smallest(problem: Problem, demands: Demands, choice: Choice) -> Bool {
  every other: List<Bool> {
    if is_allowed(problem, demands, other) and closure.worth_of(problem, other) >= choice.value {
      has_all(other, choice.is_chosen)
    }
  }
}

// No closed subset has `item` without `need`.
pub spec fn depends_on(problem: Problem, item: Size, need: Size) -> Bool {
  item < problem.values.size and need < problem.values.size and every is_in: List<Bool> {
    if closure.is_closed(problem, is_in) and is_in[item] { is_in[need] }
  }
}

pub spec fn is_too_costly(problem: Problem, demands: Demands) -> Bool {
  every is_in: List<Bool> {
    if is_allowed(problem, demands, is_in) { closure.worth_of(problem, is_in) < Int.min_value() }
  }
}

spec fn has_all(is_in: [Bool], is_given: [Bool]) -> Bool {
  is_in.size == is_given.size and every item in 0..is_in.size {
    if is_given[item] { is_in[item] }
  }
}

spec fn has_none(is_in: [Bool], is_given: [Bool]) -> Bool {
  is_in.size == is_given.size and every item in 0..is_in.size {
    if is_given[item] { not is_in[item] }
  }
}
