// What it does to send an amount along a path.
part of dinic

// What leaves a node, less what enters it.
pub spec fn net_outflow(links: [Link], flows: [Int], node: Int) -> Int {
  opaque

  require flows.size == links.size

  sums.total_at(links.map(link => link.from), flows, flows.size, node)
    - sums.total_at(links.map(link => link.to), flows, flows.size, node)
}

spec fn Residual.flows(self) -> [Int] { @backward_arcs.map(arc => Int(@arcs[arc].room)) }

// The arcs have room, and each leads to where the one before it starts. No link is used twice.
spec fn Residual.is_path(self, path: [Size]) -> Bool {
  path.size > 0
    and (every arc in path { arc < @arcs.size and @arcs[arc].room > 0 })
    and (every step in 1..path.size { @arcs[path[step]].to == @tail(path[step - 1]) })
    and every later in 0..path.size {
      every earlier in 0..later {
        path[earlier] != path[later] and path[earlier] != @arcs[path[later]].twin
      }
    }
}

// The two differ only in their arcs' room.
spec fn Residual.has_layout_of(self, other: Residual) -> Bool {
  @starts == other.starts
    and @backward_arcs == other.backward_arcs
    and @links == other.links
    and @first_flows == other.first_flows
    and @arcs.size == other.arcs.size
    and every at, arc in @arcs {
      arc.to == other.arcs[at].to and arc.twin == other.arcs[at].twin
    }
}

// Since `before`, the amount has been sent along the path, from its last arc to its first.
spec fn Residual.has_sent(self, before: Residual, path: [Size], amount: Int) -> Bool {
  @has_layout_of(before)
    and (every arc in path { arc < @arcs.size })
    and (every at, arc in @arcs {
      arc.room
        == before.arcs[at].room
          - (if path.has(at) { amount } else { 0 })
          + if path.has(arc.twin) { amount } else { 0 }
    })
    and every node in 0..@starts.size - 1 {
      net_outflow(@links, @flows(), node)
        == net_outflow(@links, before.flows(), node)
          + if path.size == 0 {
            0
          } else {
            share(node, @tail(path[path.size - 1]), @arcs[path[0]].to, amount)
          }
    }
}

// What it adds to a node's net outflow, to send the amount from one node to another.
spec fn share(node: Int, from: Int, to: Int, amount: Int) -> Int {
  (if node == from { amount } else { 0 }) - if node == to { amount } else { 0 }
}

// Each link is within its capacity, and each inner node balances. Nothing enters a source, or
// leaves a sink.
pub spec fn is_flow(roles: [Role], links: [Link], flows: [Int]) -> Bool {
  flows.size == links.size
    and are_within(links, roles.size)
    and (every at, link in links {
      0 <= flows[at] <= link.capacity
        and if roles[link.to] == :source or roles[link.from] == :sink { flows[at] == 0 }
    })
    and every node, role in roles {
      if role == :inner { net_outflow(links, flows, node) == 0 }
    }
}

pub spec fn value_of(roles: [Role], links: [Link], flows: [Int]) -> Int {
  opaque

  require flows.size == links.size

  range_list(0, roles.size)
    .sum(node => if roles[node] == :source { net_outflow(links, flows, node) } else { 0 })
}

spec fn Residual.value(self, roles: [Role]) -> Int { value_of(roles, @links, @flows()) }

// It's a flow, and no link's amount has changed by more than the value has grown.
spec fn Residual.has_flow(self, roles: [Role]) -> Bool {
  opaque

  claim if result { @starts.size == roles.size + 1 }

  @starts.size == roles.size + 1
    and is_flow(roles, @links, @flows())
    and @first_flows.size == @links.size
    and every at, flow in @flows() {
      (flow - @first_flows[at]).abs() <= @value(roles) - value_of(roles, @links, @first_flows)
    }
}

proof fn nothing_is_a_flow(roles: [Role], residual: Residual) {
  require residual.starts.size == roles.size + 1,
    every arc in residual.backward_arcs { residual.arcs[arc].room == 0 }
  require residual.first_flows == residual.flows()

  claim residual.has_flow(roles) and residual.value(roles) == 0
  claim value_of(roles, residual.links, residual.first_flows) == 0

  prove every node in 0..roles.size {
    net_outflow(residual.links, residual.flows(), node) == 0
  } by {
    unfold net_outflow(residual.links, residual.flows(), node)
  }

  prove residual.value(roles) == 0
}

proof fn the_first_flows_are_a_flow(
  roles: [Role],
  links: [Link],
  flows: [Int],
  residual: Residual,
) {
  require is_flow(roles, links, flows), residual.starts.size == roles.size + 1
  require residual.links == links, residual.flows() == flows, residual.first_flows == flows

  claim residual.has_flow(roles) and residual.value(roles) == value_of(roles, links, flows)
}
