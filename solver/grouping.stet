// Finds a network's parts, and packs them into groups that are each solved by one search.
//
// A part is the inner nodes that links join, directly or not, with all the links at those nodes.
// Sources and sinks join nothing, since no flow passes through them. So no path from a source to a
// sink needs two parts. A direct link is one that has no inner end, and it's in no part.
import ./counting { Work }
import ./dinic { Link, Role }

// Small parts share a group of up to this many links, since setting up a search costs more than
// solving one of them. A group so small has too few phases to slow any of its parts much.
const small_group_links = 64

// The groups are numbered from 0, and `ids` has the number of each node's group. A source's or a
// sink's only says where its direct links go.
pub data Grouping { count: Size, ids: List<Size> }

// A link is in the group of this end, which is an inner one if it has any.
pub fn deciding_end(link: Link, roles: [Role]) -> Size {
  proved require link.from < roles.size

  if roles[link.from] == :inner { link.from } else { link.to }
}

pub fn group(roles: [Role], links: [Link], edit work: Work) -> Grouping {
  proved require dinic.are_within(links, roles.size)
  claim result.keeps_parts_whole(roles, links) and result.count <= links.size + 1
  claim work.since(old work) <= 2 * roles.size * links.size
  claim never panics
  claim terminates

  parts = parts_of(roles, links, edit work)
  packed = pack(parts)
  direct_links = links.size - parts.sizes.sum()
  if not direct_links_need_a_group(direct_links, links.size, packed.count) { return packed }

  Grouping {
    count: packed.count + 1,
    ids: List.filled_by(roles.size, node => {
      if roles[node] == :inner { packed.ids[node] } else { packed.count }
    }),
  }
}

// Gives each large part a group, and has small ones that come in a row share one.
fn pack(parts: Parts) -> Grouping {
  proved require is_forest(parts.parents, parts.roots), parts.sizes.size == parts.parents.size
  claim result.ids.size == parts.parents.size and 1 <= result.count <= parts.sizes.sum() + 1
  claim every node, id in result.ids { id < result.count and id == result.ids[parts.roots[node]] }

  var ids = List<Size>(), latest: Size = 0, filled = 0
  ids.reserve(parts.parents.size)
  for node, parent in parts.parents {
    invariant ids.size == node and latest <= parts.sizes[..node].sum()

    size = parts.sizes[node]
    if filled > 0 and size > 0 and filled + size > small_group_links {
      (latest, filled) = (latest + 1, 0)
    }

    filled += size
    ids.push(if parent == node { latest } else { ids[parent] })
  }

  Grouping { count: latest + 1, ids }
}

// Direct links are full after one phase, but each later phase of their group still looks at them.
// So they're kept apart, unless that's all that would divide the network, since dividing it copies
// every link. Then they stay if they'd fit in a small group, or are at most an eighth of the links,
// and so add little to a phase. The eighth is a rough balance, and no bound rests on it.
fn direct_links_need_a_group(direct_links: Int, all_links: Size, group_count: Size) -> Bool {
  if group_count > 1 { return direct_links > 0 }
  direct_links > max(small_group_links, all_links / 8)
}

// A union-find, in which each part is a tree whose root is its lowest node. `sizes` has a part's
// count of links at its root.
type Parts { parents: List<Size>, sizes: List<Size>, roots: ProofOnly<List<Size>> }

fn parts_of(roles: [Role], links: [Link], edit work: Work) -> Parts {
  proved require dinic.are_within(links, roles.size)
  claim result.parents.size == roles.size and is_forest(result.parents, result.roots)
  claim result.sizes.size == roles.size and result.sizes.sum() <= links.size
  claim every link in links { is_inside(link, roles, result.roots) }
  claim work.since(old work) <= 2 * roles.size * links.size
  claim never panics
  claim terminates

  var parents = List<Size>.filled_by(roles.size, node => node)
  var sizes = List<Size>.filled(roles.size, 0)
  spec var roots = parents
  for at, link in links {
    invariant parents.size == roles.size and is_forest(parents, roots)
    invariant sizes.size == roles.size and sizes.sum() <= at
    invariant every done in 0..at { is_inside(links[done], roles, roots) }
    invariant work.since(old work) <= 2 * roles.size * at

    end = deciding_end(link, roles)
    if roles[end] != :inner { continue }
    root = root_of(end, edit parents, proof_only(roots), edit work)
    sizes[root] += 1
    if roles[link.to] != :inner { continue }
    other = root_of(link.to, edit parents, proof_only(roots), edit work)
    if other != root {
      (low, high) = (min(root, other), max(root, other))
      parents[high] = low
      spec roots = roots.map(each => if each == high { low } else { each })
      sizes[low] += replace(edit sizes[high], 0)
    }
  }

  Parts { parents, sizes, roots: proof_only(roots) }
}

// This halves the path that it follows, so the trees stay shallow.
fn root_of(
  start: Size,
  edit parents: List<Size>,
  roots: ProofOnly<List<Size>>,
  edit work: Work,
) -> Size {
  proved require is_forest(parents, roots), start < parents.size
  claim is_forest(parents, roots) and result == roots[start]
  claim work.since(old work) <= start
  claim never panics
  claim terminates

  var node = start
  while parents[node] != node {
    decreases node

    work.step()
    parents[node] = parents[parents[node]]
    node = parents[node]
  }

  node
}

// Following the parents from any node leads down to its entry in `roots`.
spec fn is_forest(parents: [Size], roots: [Size]) -> Bool {
  roots.size == parents.size and every node, parent in parents {
    parent <= node
      and roots[node] <= node
      and roots[parent] == roots[node]
      and parents[roots[node]] == roots[node]
      and if parent == node { roots[node] == node }
  }
}

// If both ends are inner nodes, they have the same label.
spec fn is_inside(link: Link, roles: [Role], labels: [Size]) -> Bool {
  require link.from < roles.size, link.to < roles.size, labels.size == roles.size

  if roles[link.from] == :inner and roles[link.to] == :inner {
    labels[link.from] == labels[link.to]
  } else {
    true
  }
}

pub spec fn Grouping.keeps_parts_whole(self, roles: [Role], links: [Link]) -> Bool {
  dinic.are_within(links, roles.size)
    and @ids.size == roles.size
    and (every id in @ids { id < @count })
    and every link in links { is_inside(link, roles, @ids) }
}
