// Finds the most valuable closed subset of numbered items, when some are required and some are
// ruled out.
//
// All that a required item needs is in, and all that needs a ruled-out item is out. The items that
// are left are an ordinary problem. Giving the listed items unlimited links in place of that would
// send their costs through the flow, which could then overflow although the answer fits.
import ./closure { Choice, Need, Problem }
import ./counting { Work }
import ./numbered
import ./search

// Each list has an entry for every item.
pub data Demands { is_required: List<Bool>, is_ruled_out: List<Bool> }

// `needs_ruled_out` has a required item, and a ruled-out one that it can't do without.
pub type Refusal = overflow | needs_ruled_out(Size, Size) | too_costly

// Returns the smallest of the best subsets that meet the demands.
pub fn solve(problem: Problem, demands: Demands, edit work: Work) -> Choice fails Refusal {
  if not demands.is_required.has(true) and not demands.is_ruled_out.has(true) {
    return closure.solve(problem, edit work) else fail :overflow
  }

  if problem.values.sum(value => i128(max(value, 0))) > Int.max_value() { fail :overflow }
  is_out = with_dependents(problem, demands.is_ruled_out)
  for item, is_required in demands.is_required {
    if is_required and is_out[item] {
      fail :needs_ruled_out(item, obstacle_to(item, problem, demands.is_ruled_out))
    }
  }

  is_in = with_prerequisites(problem, demands.is_required)
  rest = closure.solve(undecided(problem, is_in, is_out), edit work)
    else panic("some of the gains fit if they all do")
  is_chosen = List.filled_by(is_in.size, item => is_in[item] or rest.is_chosen[item])
  value = Int.of(total_of(problem, is_chosen)) else fail :too_costly
  Choice { value, is_chosen }
}

// Leaves each item that's in or out with no value and no needs, so it's in no smallest best subset.
fn undecided(problem: Problem, is_in: [Bool], is_out: [Bool]) -> Problem {
  Problem {
    values: List.filled_by(is_in.size, item => {
      if is_in[item] or is_out[item] { 0 } else { problem.values[item] }
    }),
    needs: problem.needs.filter(need => not is_out[need.item] and not is_in[need.prerequisite]),
  }
}

fn total_of(problem: Problem, is_chosen: [Bool]) -> i128 {
  var total: i128 = 0
  for item, value in problem.values {
    if is_chosen[item] { total += value }
  }

  total
}

// Finds a ruled-out item that this one needs.
fn obstacle_to(item: Size, problem: Problem, is_ruled_out: [Bool]) -> Size {
  is_needed = with_prerequisites(problem, List.filled_by(is_ruled_out.size, other => other == item))
  for other in 0..is_needed.size {
    if is_needed[other] and is_ruled_out[other] { return other }
  }

  panic("an item is only out if it needs one that's ruled out")
}

// Marks the given items and all that they need, directly or not, in linear time.
fn with_prerequisites(problem: Problem, is_given: [Bool]) -> List<Bool> {
  graph = numbered.Graph {
    nodes: is_given.map(is_start => numbered.Node {
      role: if is_start { :source } else { :inner },
    }),
    edges: problem.needs.map(need => {
      numbered.Edge { from: need.item, to: need.prerequisite, capacity: none }
    }),
  }

  uncut = numbered.Marks {
    is_edge_cut: List.filled(graph.edges.size, false),
    is_node_cut: List.filled(graph.nodes.size, false),
  }

  search.from_sources(graph, uncut).arrivals.map(arrival => arrival != :unreached)
}

// Marks the given items and all that need them.
fn with_dependents(problem: Problem, is_given: [Bool]) -> List<Bool> {
  needs = problem.needs.map(need => Need { item: need.prerequisite, prerequisite: need.item })
  with_prerequisites(Problem { values: problem.values, needs }, is_given)
}
