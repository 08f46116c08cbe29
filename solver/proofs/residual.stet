// How the arcs of a Residual are laid out, and how they stand for its links.
part of dinic

pub spec fn are_within(links: [Link], node_count: Int) -> Bool {
  every link in links { link.from < node_count and link.to < node_count }
}

// They rise from 0 to the number of arcs.
spec fn are_starts(starts: [Size], arc_count: Int) -> Bool {
  starts.size > 0
    and starts[0] == 0
    and starts[starts.size - 1] == arc_count
    and every later in 0..starts.size {
      every earlier in 0..later { starts[earlier] <= starts[later] }
    }
}

// Each arc is among those of the node that it leaves, which is where its twin leads.
spec fn is_grouped(starts: [Size], arcs: [Arc]) -> Bool {
  are_starts(starts, arcs.size) and every arc in arcs {
    arc.to + 1 < starts.size and starts[arc.to] <= arc.twin < starts[arc.to + 1]
  }
}

// Each arc's twin is another arc, whose twin is the first.
spec fn are_twinned(arcs: [Arc]) -> Bool {
  every at, arc in arcs {
    arc.twin < arcs.size and arc.twin != at and arcs[arc.twin].twin == at
  }
}

// Each link has two arcs of its own, and there are no others.
spec fn are_paired(arcs: [Arc], backward_arcs: [Size], links: [Link], owners: [Size]) -> Bool {
  arcs.size == 2 * links.size
    and backward_arcs.size == links.size
    and owners.size == arcs.size
    and (every at, backward in backward_arcs {
      is_pair(arcs, backward, links[at])
        and owners[backward] == at
        and owners[arcs[backward].twin] == at
    })
    and every arc in 0..arcs.size { is_owned(arcs, backward_arcs, owners, arc) }
}

// This arc and its twin join the link's ends, and share its capacity.
spec fn is_pair(arcs: [Arc], backward: Size, link: Link) -> Bool {
  if backward >= arcs.size { return false }
  forward = arcs[backward].twin
  forward < arcs.size
    and forward != backward
    and arcs[forward].twin == backward
    and arcs[forward].to == link.to
    and arcs[backward].to == link.from
    and arcs[forward].room + arcs[backward].room == link.capacity
}

spec fn is_owned(arcs: [Arc], backward_arcs: [Size], owners: [Size], arc: Int) -> Bool {
  if not 0 <= arc < owners.size or owners[arc] >= backward_arcs.size { return false }
  backward = backward_arcs[owners[arc]]
  backward < arcs.size and (arc == backward or arc == arcs[backward].twin)
}

// How many ends of the first `count` links are at this node.
spec fn ends_at(links: [Link], count: Int, node: Int) -> Int {
  require 0 <= count <= links.size
  claim 0 <= result <= 2 * count

  if count == 0 { return 0 }
  ends_at(links, count - 1, node)
    + Int(links[count - 1].from == node)
    + Int(links[count - 1].to == node)
}

proof fn ends_only_add_up(links: [Link], fewer: Int, more: Int, node: Int) {
  require 0 <= fewer <= more <= links.size

  claim ends_at(links, fewer, node) <= ends_at(links, more, node)
}

proof fn some_node_has_the_arc(starts: [Size], node_count: Int, arc: Int) {
  require 0 <= node_count < starts.size, starts[0] <= arc < starts[node_count]

  claim any node in 0..node_count { starts[node] <= arc < starts[node + 1] }
  decreases node_count

  if arc < starts[node_count - 1] { some_node_has_the_arc(starts, node_count - 1, arc) }
}

// The node that an arc leaves.
spec fn Residual.tail(self, arc: Int) -> Size {
  require 0 <= arc < @arcs.size

  @arcs[@arcs[arc].twin].to
}
