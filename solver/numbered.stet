// A network and its solution, with numbers in place of the user's nodes.
import ./dinic

pub type Role = dinic.Role
pub type Capacity = Int where it >= 0

// A limit or a capacity of none is unlimited.
pub data Node { role: Role = :inner, limit: Capacity? = none }
pub data Edge { from: Size, to: Size, capacity: Capacity? }

pub data Graph { nodes: List<Node>, edges: List<Edge> }
  where every edge in edges { edge.from < nodes.size and edge.to < nodes.size }

// What's removed from a graph, with an entry for each edge or node.
pub data Marks { is_edge_cut: List<Bool>, is_node_cut: List<Bool> }

// `amounts` has what each edge carries.
pub data Answer { value: Int, amounts: List<Int>, cut: Marks }
