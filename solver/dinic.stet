// Dinic's algorithm, on nodes that are numbered from 0.
//
// Each phase gives every node a level, which is its distance from the sources along arcs that have
// room. It then sends flow along paths that go up one level at each step, until none is left.
//
// A path's last arc may enter a sink from any level, and not only from the lowest that has one, so
// one phase does the work of many. The usual bound still holds. After a phase, each node that still
// has room to a sink is further from the sources, so there are no more phases than nodes, and each
// takes at most nodes times links steps.

part proofs/levels, proofs/residual

import cost

pub type Role = source | sink | inner

// Each link becomes two arcs. Sending flow along one moves that much room to its twin.
pub data Link { from: Size, to: Size, capacity: u64 }

// A link with this capacity never fills, since it's more than any value that `solve` returns.
pub const unlimited = u64.max_value()

// `flows` has an amount for each link. `is_reached` says which nodes could still be sent more, and
// those are the smallest source side that any minimum cut has.
pub data Outcome { value: Int, flows: List<Int>, is_reached: List<Bool> }

type Arc { to: Size, twin: Size, room: u64 }

// The arcs that leave node n are `arcs[starts[n]..starts[n + 1]]`. Each link has an entry in
// `backward_arcs`, and that arc's room is the link's flow.
type Residual {
  starts: List<Size>,
  arcs: List<Arc>,
  backward_arcs: List<Size>,
  links: ProofOnly<List<Link>>,
  // For each arc, the position of its link.
  owners: ProofOnly<List<Size>>,
}
  claim is_grouped(@starts, @arcs) and are_twinned(@arcs)
  claim are_paired(@arcs, @backward_arcs, @links, @owners)

// These stand in for a level. Sources are at level 0.
const unreached = -1
const at_sink = -2

// The lists are kept from one phase to the next, to save allocating them again.
type Phase {
  levels: List<Int> = [],
  queue: List<Size> = [],
  // The arcs that have room into a sink, nearest to the sources first.
  exits: List<Size> = [],
  // For each node, the first of its arcs that hasn't been ruled out as a way back to a source.
  cursors: List<Size> = [],
  // The arcs of the path that's being built, from its sink backward.
  path: List<Size> = [],
}

// Returns a maximum flow, or none if its value doesn't fit in an Int.
pub fn solve(roles: [Role], links: [Link]) -> Outcome? {
  proved require are_within(links, roles.size)

  var residual = residual_of(roles.size, links), phase = Phase {}, value = 0
  loop {
    phase.find_levels(residual, roles)
    if phase.exits.is_empty() { break }
    value = try value.checked_add(try phase.send_blocking_flow(edit residual))
  }

  // No path uses a link twice, so no link carries more than `value`.
  flows = residual.backward_arcs.map(arc => Int(residual.arcs[arc].room))
  Outcome { value, flows, is_reached: phase.levels.map(level => level >= 0) }
}

fn residual_of(node_count: Size, links: [Link]) -> Residual {
  proved require are_within(links, node_count)
  claim result.starts.size == node_count + 1 and result.links == links
  claim every arc in result.backward_arcs { result.arcs[arc].room == 0 }
  claim cost.steps() <= 20 * (node_count + links.size + 1)
  claim never panics

  starts = starts_of(node_count, links)
  var free = copy starts, backward_arcs = List<Size>()
  var arcs = List.filled(2 * links.size, Arc { to: 0, twin: 0, room: 0 })
  spec var owners = arcs.map(_ => Size(0))
  for at, link in links {
    invariant free.size == starts.size
      and arcs.size == 2 * links.size
      and owners.size == arcs.size
      and backward_arcs.size == at
    invariant every node in 0..node_count { free[node] == starts[node] + ends_at(links, at, node) }
    invariant every node in 0..node_count { starts[node] <= free[node] <= starts[node + 1] }
    invariant every done, backward in backward_arcs {
      backward < arcs.size
        and arcs[backward].room == 0
        and owners[backward] == done
        and is_pair(arcs, backward, links[done])
        and starts[links[done].to] <= backward < free[links[done].to]
        and starts[links[done].from] <= arcs[backward].twin < free[links[done].from]
    }

    invariant every node in 0..node_count {
      every arc in starts[node]..free[node] { is_owned(arcs, backward_arcs, owners, arc) }
    }

    proof ends_only_add_up(links, at + 1, links.size, link.from)
    proof ends_only_add_up(links, at + 1, links.size, link.to)
    forward = free[link.from]
    free[link.from] += 1
    backward = free[link.to]
    free[link.to] += 1
    arcs[forward] = Arc { to: link.to, twin: backward, room: link.capacity }
    arcs[backward] = Arc { to: link.from, twin: forward, room: 0 }
    backward_arcs.push(backward)
    spec owners = owners.with_item_at(forward, at).with_item_at(backward, at)
  }

  prove every arc in 0..arcs.size { is_owned(arcs, backward_arcs, owners, arc) } by {
    some_node_has_the_arc(starts, node_count, arc)
  }

  Residual { starts, arcs, backward_arcs, links: proof_only(links), owners: proof_only(owners) }
}

// Leaves each node room for an arc for every end of a link that it has.
fn starts_of(node_count: Size, links: [Link]) -> List<Size> {
  proved require are_within(links, node_count)
  claim result.size == node_count + 1 and are_starts(result, 2 * links.size)
  claim every node in 0..node_count {
    result[node + 1] == result[node] + ends_at(links, links.size, node)
  }

  claim cost.steps() <= 4 * (node_count + links.size + 1)

  var starts = List<Size>.filled(node_count + 1, 0)
  for at, link in links {
    invariant starts.size == node_count + 1 and starts[0] == 0 and starts.sum() == 2 * at
    invariant every node in 0..node_count { starts[node + 1] == ends_at(links, at, node) }

    starts[link.from + 1] += 1
    starts[link.to + 1] += 1
  }

  spec counts = starts
  for node in 0..node_count {
    invariant starts.size == counts.size
      and starts[0] == 0
      and starts[node] == counts[..=node].sum()
    invariant every done in 0..node { starts[done + 1] == starts[done] + counts[done + 1] }
    invariant every later in 0..=node {
      every earlier in 0..later { starts[earlier] <= starts[later] }
    }

    invariant every later in node + 1..starts.size { starts[later] == counts[later] }

    starts[node + 1] += starts[node]
  }

  starts
}

// Searches breadth first from all the sources at once, and never goes on through a sink.
fn Phase.find_levels(edit self, residual: Residual, roles: [Role]) {
  proved require residual.starts.size == roles.size + 1
  claim are_distances(@levels, residual, roles) and are_exits(@exits, @levels, residual)
  claim @exits.size <= residual.arcs.size and @path == old @path
  claim cost.steps() <= 4 * (roles.size + 1) * (residual.arcs.size + 2)
  claim never panics

  @levels.clear()
  @queue.clear()
  @exits.clear()
  spec var places = roles.map(_ => 0)
  for node, role in roles {
    invariant @levels.size == node and places.size == roles.size and is_queue(@queue, places, @levels)
    invariant every done, level in @levels { level <= 0 and suits(level, roles[done]) }
    invariant cost.steps() <= 2 * node + 2

    @levels.push(match role {
      :source => 0
      :sink => at_sink
      :inner => unreached
    })

    if role == :source {
      spec places = places.with_item_at(node, @queue.size)
      @queue.push(node)
    }
  }

  var done = 0
  while done < @queue.size {
    invariant 0 <= done <= @queue.size and is_search(@queue, places, @levels, residual, roles)
    invariant if done < @queue.size { @levels[@queue[@queue.size - 1]] <= @levels[@queue[done]] + 1 }
    invariant has_followed(done, 0, places, @levels, @exits, residual)
    invariant cost.steps() <= 2 * roles.size + 2 + done * (2 * residual.arcs.size + 2)
    decreases roles.size - done

    proof the_queue_is_short(@queue, places, @levels)
    node = @queue[done]
    residual.prefetch(@queue[done + 1..])
    next_level = @levels[node] + 1
    for at in residual.starts[node]..residual.starts[node + 1] {
      invariant done < @queue.size and @queue[done] == node and next_level == @levels[node] + 1
      invariant is_search(@queue, places, @levels, residual, roles)
      invariant @levels[@queue[@queue.size - 1]] <= next_level
      invariant has_followed(done, at, places, @levels, @exits, residual)
      invariant cost.steps() <= 2 * roles.size + 4 + done * (2 * residual.arcs.size + 2) + 2 * at

      prove residual.tail(at) == node
      arc = residual.arcs[at]
      if arc.room == 0 { continue }
      level = @levels[arc.to]
      if level == unreached {
        @levels[arc.to] = next_level
        spec places = places.with_item_at(arc.to, @queue.size)
        @queue.push(arc.to)
      } else if level == at_sink {
        @exits.push(at)
      }
    }

    done += 1
    proof the_queue_is_short(@queue, places, @levels)
  }

  proof the_queue_is_short(@queue, places, @levels)
  proof pigeonhole_in_range(@exits, exit => exit, 0, residual.arcs.size)
}

// The search mostly waits for memory, so this asks early for the arcs of nodes that it will visit.
fn Residual.prefetch(self, waiting: [Size]) {
  if waiting.get(16) is some(later) { @starts.prefetch(later) }
  if waiting.get(8) is some(soon) {
    @arcs.prefetch(@starts[soon])
    @arcs.prefetch(@starts[soon] + 3)
    @arcs.prefetch(@starts[soon + 1] - 1)
  }
}

// Returns how much was sent, or none if that doesn't fit in an Int.
//
// Paths are built backward from the sinks. Every node that has a level starts with a way back to a
// source, while most have no way on to a sink, so this meets far fewer dead ends.
fn Phase.send_blocking_flow(edit self, edit residual: Residual) -> Int? {
  @cursors.clear()
  @cursors.extend(residual.starts)
  var sent = 0

  // Any order gives a blocking flow. Farthest first was the quickest on the whole, in
  // test/large.stet.
  for at in reverse 0..@exits.size {
    @path.push(@exits[at])
    while @path.last() is some(newest) {
      node = residual.arcs[residual.arcs[newest].twin].to
      if @levels[node] == 0 {
        sent = try sent.checked_add(try Int.of(residual.augment(edit @path)))
      } else if @next_arc_into(node, residual) is some(arc) {
        @path.push(arc)
      } else {
        @levels[node] = unreached  // It's a dead end, so no other path should try it.
        @path.pop()
      }
    }
  }

  sent
}

// Finds an arc that has room, and comes from the level below the node's.
fn Phase.next_arc_into(edit self, node: Size, residual: Residual) -> Size? {
  if @levels[node] == unreached { return none }
  below = @levels[node] - 1
  for at in @cursors[node]..residual.starts[node + 1] {
    arc = residual.arcs[at]
    if @levels[arc.to] == below and residual.arcs[arc.twin].room > 0 {
      @cursors[node] = at
      return arc.twin
    }
  }

  none
}

// Sends all that fits along a path, and returns that amount. The path is cut back to the part
// before its first full arc, where the search goes on.
fn Residual.augment(edit self, edit path: List<Size>) -> u64 {
  var amount = @arcs[path[0]].room, first_full = 0
  for step, arc in path {
    if @arcs[arc].room < amount { (amount, first_full) = (@arcs[arc].room, step) }
  }

  for arc in path {
    @arcs[arc].room -= amount
    @arcs[@arcs[arc].twin].room += amount
  }

  path.truncate(first_full)
  amount
}
