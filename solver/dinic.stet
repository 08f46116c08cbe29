// Dinic's algorithm, on nodes that are numbered from 0.
//
// Each phase gives every node a level, which is its distance from the sources along arcs that have
// room. It then sends flow along paths that go up one level at each step, until none is left.
//
// A path's last arc may enter a sink from any level, and not only from the lowest that has one, so
// one phase does the work of many. The usual bound still holds. After a phase, each node that still
// has room to a sink is further from the sources, so there are no more phases than nodes, and each
// takes at most nodes times links steps. proofs/time.stet proves that. It counts the calls of
// `work.step`, so every loop in a phase has to make one on each pass.

part proofs/cuts, proofs/levels, proofs/paths, proofs/phases, proofs/residual
part proofs/starting, proofs/time

import ./counting { Work }
import ./sums

pub type Role = source | sink | inner

// Each link becomes two arcs. Sending flow along one moves that much room to its twin.
pub data Link { from: Size, to: Size, capacity: u64 }

// A link with this capacity never fills, since it's more than any value that `solve` returns.
pub const unlimited = u64.max_value()

// `flows` has an amount for each link. `is_reached` says which nodes could still be sent more, and
// those are the smallest source side that any minimum cut has.
pub data Outcome { value: Int, flows: List<Int>, is_reached: List<Bool> }

type Arc { to: Size, twin: Size, room: u64 }

// The arcs that leave node n are `arcs[starts[n]..starts[n + 1]]`. Each link has an entry in
// `backward_arcs`, and that arc's room is the link's flow.
type Residual {
  starts: List<Size>,
  arcs: List<Arc>,
  backward_arcs: List<Size>,
  links: ProofOnly<List<Link>>,
  // For each arc, the position of its link.
  owners: ProofOnly<List<Size>>,
  // What each link carried before the first phase.
  first_flows: ProofOnly<List<Int>>,
}
  claim is_grouped(@starts, @arcs) and are_twinned(@arcs)
  claim are_paired(@arcs, @backward_arcs, @links, @owners)

// These stand in for a level. Sources are at level 0.
const unreached = -1
const at_sink = -2

// The lists are kept from one phase to the next, to save allocating them again.
type Phase {
  levels: List<Int> = [],
  queue: List<Size> = [],
  // The arcs that have room into a sink, nearest to the sources first.
  exits: List<Size> = [],
  // For each node, the first of its arcs that hasn't been ruled out as a way back to a source.
  cursors: List<Size> = [],
  // The arcs of the path that's being built, from its sink backward.
  path: List<Size> = [],
}

// Returns a maximum flow, or none if its value doesn't fit in an Int. It adds to `start` if there
// is one, and leaves that as it is if it's a maximum.
pub fn solve(roles: [Role], links: [Link], start: [Int]?, edit work: Work) -> Outcome? {
  proved require can_start(roles, links, start)
  claim if result is some(outcome) {
    outcome.is_right(roles, links)
      and outcome.keeps(roles, links, start)
      and every flow in outcome.flows { flow <= outcome.value }
  } else {
    is_too_wide(roles, links)
  }

  claim work.since(old work) <= 45 * (roles.size + 1) * (roles.size + 1) * (links.size + 1)
  claim never panics
  claim terminates

  proof if start is some(flows) and value_of(roles, links, flows) > Int.max_value() {
    a_large_flow_needs_wide_cuts(roles, links, flows)
  }

  value = if start is some(flows) { try sent_by_sources(roles, links, flows) } else { 0 }
  var residual = residual_of(roles.size, links)
  if start is some(flows) {
    residual.load(flows)
    proof the_first_flows_are_a_flow(roles, links, flows, residual)
    proof no_link_exceeds_the_value(roles, links, flows)
  } else {
    proof nothing_is_a_flow(roles, residual)
  }

  maximum = try residual.maximize(roles, value, edit work)

  // No link starts with more than the value, and no path uses one twice. So each fits in an Int.
  prove every flow in residual.flows() { flow <= maximum.value }
  residual.outcome(maximum, proof_only(roles))
}

// Returns a flow's value, or none if that doesn't fit in an Int.
pub fn sent_by_sources(roles: [Role], links: [Link], flows: [Int]) -> Int? {
  proved require is_flow(roles, links, flows)
  claim if result is some(sent) {
    sent >= 0 and sent == value_of(roles, links, flows)
  } else {
    value_of(roles, links, flows) > Int.max_value()
  }

  claim never panics

  spec shares = range_list(0, links.size)
    .map(at => if roles[links[at].from] == :source { flows[at] } else { 0 })
  proof the_value_is_what_the_sources_send(roles, links, flows)
  var sent = 0
  for at, link in links {
    invariant sent >= 0 and sent == shares[..at].sum()

    if roles[link.from] == :source { sent = try sent.checked_add(flows[at]) }
  }

  sent
}

// Puts a flow on links that are empty.
fn Residual.load(edit self, flows: [Int]) {
  proved require flows.size == @links.size, every arc in @backward_arcs { @arcs[arc].room == 0 }
  proved require every at, link in @links { 0 <= flows[at] <= link.capacity }
  claim @starts == old @starts and @links == old @links
  claim @flows() == flows and @first_flows == flows
  claim never panics

  for at, flow in flows {
    invariant every other, arc in @backward_arcs {
      @arcs[arc].room == if other < at { flows[other] } else { 0 }
    }

    if flow > 0 { @send(@arcs[@backward_arcs[at]].twin, u64(flow)) }
  }

  @first_flows = proof_only(flows)
}

// The value of a maximum flow, and the levels from the search that found no way to add to it.
type Maximum { value: Int, levels: List<Int> }

fn Residual.outcome(self, maximum: Maximum, roles: ProofOnly<List<Role>>) -> Outcome {
  proved require @has_maximum(maximum, roles)
  claim result.is_right(roles, @links)
    and result.flows == @flows()
    and result.value == maximum.value

  flows = @backward_arcs.map(arc => Int(@arcs[arc].room))
  is_reached = maximum.levels.map(level => level >= 0)
  outcome = Outcome { value: maximum.value, flows, is_reached }
  proof with_no_exit_the_flow_is_maximum(outcome, maximum.levels, self, roles)
  outcome
}

// Adds to the flow, phase by phase, until it's a maximum. Returns none if its value passes the
// largest Int.
fn Residual.maximize(edit self, roles: [Role], first_value: Int, edit work: Work) -> Maximum? {
  proved require @has_flow(roles), first_value >= 0, @value(roles) == first_value
  proved require are_within(@links, roles.size)
  claim @links == old @links and @first_flows == old @first_flows
  claim if result is some(maximum) {
    @has_maximum(maximum, roles)
  } else {
    is_too_wide(roles, old @links)
  }

  claim work.since(old work) <= 45 * (roles.size + 1) * (roles.size + 1) * (old @links.size + 1)
  claim never panics
  claim terminates

  var phase = Phase {}, value = first_value
  phase.levels.reserve(roles.size)
  phase.queue.reserve(roles.size)
  phase.path.reserve(roles.size)
  spec links = @links
  spec per_phase = 45 * (roles.size + 1) * (links.size + 1)
  spec var phases = 0
  spec var floors = roles.map(_ => 0)
  loop {
    invariant @links == links
      and @first_flows == old @first_flows
      and @has_flow(roles)
      and @value(roles) == value
    invariant 0 <= phases <= roles.size and are_floors(floors, phases, self, roles)
    invariant work.since(old work) <= phases * per_phase
    decreases roles.size - phases

    work.step()
    phase.find_levels(self, roles, edit work)
    if phase.exits.is_empty() { break }
    spec distances = phase.levels
    spec exits = phase.exits
    spec before = self
    proof exits_are_far(floors, phases, distances, exits, self, roles)
    sent = phase.send_blocking_flow(edit self, proof_only(roles), edit work)
    proof if @value(roles) > Int.max_value() {
      a_large_flow_needs_wide_cuts(roles, @links, @flows())
    }

    value = try value.checked_add(try sent)
    proof a_phase_raises_the_floors(phases, distances, phase.levels, exits, before, self, roles)
    spec floors = floors_after(distances, phase.levels)
    spec phases += 1
  }

  Maximum { value, levels: phase.levels }
}

fn residual_of(node_count: Size, links: [Link]) -> Residual {
  proved require are_within(links, node_count)
  claim result.starts.size == node_count + 1 and result.links == links
  claim every arc in result.backward_arcs { result.arcs[arc].room == 0 }
  claim result.first_flows == result.flows()
  claim never panics

  starts = starts_of(node_count, links)
  var free = copy starts, backward_arcs = List<Size>()
  backward_arcs.reserve(links.size)
  var arcs = List.filled(2 * links.size, Arc { to: 0, twin: 0, room: 0 })
  spec var owners = arcs.map(_ => Size(0))
  for at, link in links {
    invariant free.size == starts.size
      and arcs.size == 2 * links.size
      and owners.size == arcs.size
      and backward_arcs.size == at
    invariant every node in 0..node_count { free[node] == starts[node] + ends_at(links, at, node) }
    invariant every node in 0..node_count { starts[node] <= free[node] <= starts[node + 1] }
    invariant every done, backward in backward_arcs {
      backward < arcs.size
        and arcs[backward].room == 0
        and owners[backward] == done
        and is_pair(arcs, backward, links[done])
        and owners[arcs[backward].twin] == done
        and starts[links[done].to] <= backward < free[links[done].to]
        and starts[links[done].from] <= arcs[backward].twin < free[links[done].from]
    }

    invariant every node in 0..node_count {
      every arc in starts[node]..free[node] { is_owned(arcs, backward_arcs, owners, arc) }
    }

    proof ends_only_add_up(links, at + 1, links.size, link.from)
    proof ends_only_add_up(links, at + 1, links.size, link.to)
    forward = free[link.from]
    free[link.from] += 1
    backward = free[link.to]
    free[link.to] += 1
    arcs[forward] = Arc { to: link.to, twin: backward, room: link.capacity }
    arcs[backward] = Arc { to: link.from, twin: forward, room: 0 }
    backward_arcs.push(backward)
    spec owners = owners.with_item_at(forward, at).with_item_at(backward, at)
  }

  prove every arc in 0..arcs.size { is_owned(arcs, backward_arcs, owners, arc) } by {
    some_node_has_the_arc(starts, node_count, arc)
  }

  Residual {
    starts,
    arcs,
    backward_arcs,
    links: proof_only(links),
    owners: proof_only(owners),
    first_flows: proof_only(links.map(_ => 0)),
  }
}

// Leaves each node room for an arc for every end of a link that it has.
fn starts_of(node_count: Size, links: [Link]) -> List<Size> {
  proved require are_within(links, node_count)
  claim result.size == node_count + 1 and are_starts(result, 2 * links.size)
  claim every node in 0..node_count {
    result[node + 1] == result[node] + ends_at(links, links.size, node)
  }

  var starts = List<Size>.filled(node_count + 1, 0)
  for at, link in links {
    invariant starts.size == node_count + 1 and starts[0] == 0 and starts.sum() == 2 * at
    invariant every node in 0..node_count { starts[node + 1] == ends_at(links, at, node) }

    starts[link.from + 1] += 1
    starts[link.to + 1] += 1
  }

  spec counts = starts
  for node in 0..node_count {
    invariant starts.size == counts.size
      and starts[0] == 0
      and starts[node] == counts[..=node].sum()
    invariant every done in 0..node { starts[done + 1] == starts[done] + counts[done + 1] }
    invariant every later in 0..=node {
      every earlier in 0..later { starts[earlier] <= starts[later] }
    }

    invariant every later in node + 1..starts.size { starts[later] == counts[later] }

    starts[node + 1] += starts[node]
  }

  starts
}

// Searches breadth first from all the sources at once, and never goes on through a sink.
fn Phase.find_levels(edit self, residual: Residual, roles: [Role], edit work: Work) {
  proved require residual.starts.size == roles.size + 1
  claim are_distances(@levels, residual, roles) and are_exits(@exits, @levels, residual)
  claim @exits.size <= residual.arcs.size and @path == old @path
  claim work.since(old work) <= 4 * (roles.size + 1) * (residual.arcs.size + 2)
  claim never panics

  @levels.clear()
  @queue.clear()
  @exits.clear()
  spec var places = roles.map(_ => 0)
  for node, role in roles {
    invariant @levels.size == node
      and places.size == roles.size
      and is_queue(@queue, places, @levels)
    invariant every done, level in @levels { level <= 0 and suits(level, roles[done]) }
    invariant work.since(old work) <= 2 * node + 2

    work.step()
    @levels.push(match role {
      :source => 0
      :sink => at_sink
      :inner => unreached
    })

    if role == :source {
      spec places = places.with_item_at(node, @queue.size)
      @queue.push(node)
    }
  }

  var done = 0
  while done < @queue.size {
    invariant 0 <= done <= @queue.size and is_search(@queue, places, @levels, residual, roles)
    invariant if done < @queue.size {
      @levels[@queue[@queue.size - 1]] <= @levels[@queue[done]] + 1
    }

    invariant has_followed(done, 0, places, @levels, @exits, residual)
    invariant work.since(old work) <= 2 * roles.size + 2 + done * (2 * residual.arcs.size + 2)
    decreases roles.size - done

    proof the_queue_is_short(@queue, places, @levels)
    work.step()
    node = @queue[done]
    residual.prefetch(@queue[done + 1..])
    next_level = @levels[node] + 1
    for at in residual.starts[node]..residual.starts[node + 1] {
      invariant done < @queue.size and @queue[done] == node and next_level == @levels[node] + 1
      invariant is_search(@queue, places, @levels, residual, roles)
      invariant @levels[@queue[@queue.size - 1]] <= next_level
      invariant has_followed(done, at, places, @levels, @exits, residual)
      invariant work.since(old work)
        <= 2 * roles.size + 4 + done * (2 * residual.arcs.size + 2) + 2 * at

      prove residual.tail(at) == node
      work.step()
      arc = residual.arcs[at]
      if arc.room == 0 { continue }
      level = @levels[arc.to]
      if level == unreached {
        @levels[arc.to] = next_level
        spec places = places.with_item_at(arc.to, @queue.size)
        @queue.push(arc.to)
      } else if level == at_sink {
        @exits.push(at)
      }
    }

    done += 1
    proof the_queue_is_short(@queue, places, @levels)
  }

  proof the_queue_is_short(@queue, places, @levels)
  proof pigeonhole_in_range(@exits, exit => exit, 0, residual.arcs.size)
}

// How many places ahead in the queue a node's arcs are asked for. They need time to arrive, but
// shouldn't be pushed out of the cache before they're used. It's only a rough choice.
const lookahead = 8

// An Arc is 24 bytes, so this many arcs on is always past the first one's 64-byte cache line.
const arcs_to_next_line = 3

// The search mostly waits for memory, so this asks early for the arcs of nodes that it will visit.
// It asks for their first two cache lines and their last, which is most of a typical node's.
fn Residual.prefetch(self, waiting: [Size]) {
  // Finding a node's arcs reads `starts`, so that's asked for as early again.
  if waiting.get(2 * lookahead) is some(later) { @starts.prefetch(later) }
  if waiting.get(lookahead) is some(soon) {
    @arcs.prefetch(@starts[soon])
    @arcs.prefetch(@starts[soon] + arcs_to_next_line)
    @arcs.prefetch(@starts[soon + 1] - 1)
  }
}

// Returns how much was sent, or none if that doesn't fit in an Int.
//
// Paths are built backward from the sinks. Every node that has a level starts with a way back to a
// source, while most have no way on to a sink, so this meets far fewer dead ends.
fn Phase.send_blocking_flow(
  edit self,
  edit residual: Residual,
  roles: ProofOnly<List<Role>>,
  edit work: Work,
) -> Int? {
  proved require are_distances(@levels, residual, roles) and are_exits(@exits, @levels, residual)
  proved require @path.is_empty() and @exits.size <= residual.arcs.size and residual.has_flow(roles)
  claim residual.has_layout_of(old residual) and residual.has_flow(roles)
  claim if result is some(sent) {
    sent >= 0 and residual.value(roles) == (old residual).value(roles) + sent and @path.is_empty()
  } else {
    residual.value(roles) > (old residual).value(roles) + Int.max_value()
  }

  claim if result is not none { is_blocked(old @levels, @levels, old @exits, residual) }
  claim work.since(old work) <= 18 * (roles.size + 1) * (residual.arcs.size + 1)
  claim never panics

  spec distances = @levels
  @cursors.clear()
  @cursors.extend(residual.starts)
  var sent = 0

  // Each path fills an arc for the rest of the phase. Any other step moves a cursor, finds a dead
  // end, or makes the path longer.
  spec var paths = 0
  spec per_path = 6 * roles.size + 6
  spec budget = roles.size + 4 + 8 * unexplored(@levels, @cursors, residual.starts)
  prove budget <= roles.size + 4 + 8 * roles.size * (residual.arcs.size + 1)

  // Any order gives a blocking flow. Farthest first was the quickest on the whole, in
  // test/large.stet.
  for at in reverse 0..@exits.size {
    invariant sent >= 0 and residual.value(roles) == (old residual).value(roles) + sent
    invariant is_partway(distances, @levels, @cursors, residual)
    invariant paths >= 0 and paths + open_ahead(distances, residual) <= residual.arcs.size

    work.step()
    @path.push(@exits[at])
    while @path.last() is some(newest) {
      invariant residual.has_layout_of(old residual) and residual.has_flow(roles)
      invariant is_partway(distances, @levels, @cursors, residual)
      invariant are_pending(
        @exits,
        at,
        if @path.is_empty() { at } else { at + 1 },
        distances,
        @levels,
        residual,
      )
      invariant @path.is_empty()
        or (@path[0] == @exits[at] and descends(@path, distances, @levels, residual))
      invariant work.since(old work) + 8 * unexplored(@levels, @cursors, residual.starts)
        <= budget
          + paths * per_path
          + 12 * (@exits.size - at)
          + if @path.is_empty() { 0 } else { 4 * @path.size - 8 }
      decreases (
        open_ahead(distances, residual),
        unexplored(@levels, @cursors, residual.starts),
        if @path.is_empty() { 0 } else { roles.size + 1 - @path.size },
      )

      work.step()
      spec cursors = @cursors
      node = residual.arcs[residual.arcs[newest].twin].to
      if @levels[node] == 0 {
        spec before = residual
        spec path = @path
        proof a_descent_is_a_path(path, distances, @levels, residual)
        amount = residual.augment(edit @path, edit work)
        proof sending_leaves_a_descent(before, residual, distances, @levels, path, @path.size)
        proof sending_keeps_a_flow(before, residual, roles, distances, @levels, path, amount)
        proof sending_opens_no_way_up(before, residual, distances, @levels, @cursors, path, amount)
        proof sending_leaves_other_exits(
          before, residual, distances, @levels, @exits, at, path, amount,
        )
        proof sending_fills_an_arc(before, residual, distances, @levels, path, @path.size, amount)
        spec paths += 1
        prove work.since(old work) <= budget + paths * per_path + 12 * @exits.size
        sent = try sent.checked_add(try Int.of(amount))
      } else if @next_arc_into(node, residual, edit work) is some(arc) {
        proof a_descent_goes_on(@path, arc, distances, @levels, residual)
        proof a_cursor_explores(@levels, cursors, residual.starts, node, @cursors[node])
        @path.push(arc)
      } else {
        proof a_descent_turns_back(@path, distances, @levels, residual)
        proof a_dead_end_is_explored(@levels, @cursors, residual.starts, node)
        @levels[node] = unreached  // It's a dead end, so no other path should try it.
        @path.pop()
      }
    }
  }

  sent
}

// Finds an arc that has room, and comes from the level below the node's.
fn Phase.next_arc_into(edit self, node: Size, residual: Residual, edit work: Work) -> Size? {
  proved require node < @levels.size and @levels.size + 1 == residual.starts.size
  proved require are_cursors(@cursors, residual)
    and (@levels[node] == unreached or @levels[node] > 0)
  claim @levels == old @levels and @path == old @path and @exits == old @exits
  claim if result is some(arc) {
    arc < residual.arcs.size
      and @levels[node] > 0
      and residual.arcs[arc].to == node
      and is_way_in(@levels, residual, arc)
      and @cursors == (old @cursors).with_item_at(node, residual.arcs[arc].twin)
      and (old @cursors)[node] <= @cursors[node]
  } else {
    @cursors == old @cursors
  }

  claim work.since(old work)
    <= if @levels[node] == unreached {
      0
    } else {
      1
        + (if result is none { residual.starts[node + 1] } else { @cursors[node] })
        - (old @cursors)[node]
    }

  // No such arc is passed over.
  claim every at, arc in residual.arcs {
    if arc.to == node
        and @levels[node] > 0
        and is_way_in(@levels, residual, at)
        and (old @cursors)[node] <= arc.twin {
      result is not none and @cursors[node] <= arc.twin
    }
  }

  if @levels[node] == unreached { return none }
  below = @levels[node] - 1
  for at in @cursors[node]..residual.starts[node + 1] {
    work.step()
    arc = residual.arcs[at]
    if @levels[arc.to] == below and residual.arcs[arc.twin].room > 0 {
      @cursors[node] = at
      return arc.twin
    }
  }

  none
}

// Sends all that fits along a path, and returns that amount. The path is cut back to the part
// before its first full arc, where the search goes on.
fn Residual.augment(edit self, edit path: List<Size>, edit work: Work) -> u64 {
  proved require @is_path(path)
  claim @has_sent(old self, old path, result)
  claim path.size < old path.size and path == (old path)[..path.size]
  claim @arcs[(old path)[path.size]].room == 0 and every arc in path { @arcs[arc].room > 0 }
  claim work.since(old work) <= 2 * old path.size + 2
  claim never panics

  var amount = @arcs[path[0]].room, first_full = 0
  for step, arc in path {
    invariant 0 <= first_full < path.size and amount == @arcs[path[first_full]].room
    invariant every done in 0..step { amount <= @arcs[path[done]].room }
    invariant every earlier in 0..first_full { amount < @arcs[path[earlier]].room }

    work.step()
    if @arcs[arc].room < amount { (amount, first_full) = (@arcs[arc].room, step) }
  }

  for step, arc in path {
    invariant @has_sent(old self, path[..step], amount)

    work.step()
    @send(arc, amount)
  }

  path.truncate(first_full)
  amount
}

inline fn Residual.send(edit self, arc: Size, amount: u64) {
  proved require arc < @arcs.size and amount <= @arcs[arc].room
  claim @has_sent(old self, [arc], amount)

  spec link = @owners[arc]
  spec change: Int = if arc == @backward_arcs[link] { 0 - amount } else { amount }
  spec before = @flows()
  @arcs[arc].room -= amount
  @arcs[@arcs[arc].twin].room += amount

  prove @flows() == before.with_item_at(link, before[link] + change)
  prove every node in 0..@starts.size - 1 {
    net_outflow(@links, @flows(), node)
      == net_outflow(@links, before, node) + share(node, @links[link].from, @links[link].to, change)
  } by {
    sums.total_after_a_change(@links.map(each => each.from), before, link, change, node)
    sums.total_after_a_change(@links.map(each => each.to), before, link, change, node)
  }
}
