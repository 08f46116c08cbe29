// Short ways to write the tests' inputs.
import maxflow { Edge, Item }

pub const most = Int.max_value()
pub const least = Int.min_value()

pub fn edge(from: Int, to: Int, capacity: Int?) -> Edge<Int> { Edge { from, to, capacity } }
pub fn pipe(from: Str, to: Str, capacity: Int?) -> Edge<Text> { Edge { from, to, capacity } }
pub fn item(name: Int, value: Int, needs: [Int] = []) -> Item<Int> { Item { name, value, needs } }
