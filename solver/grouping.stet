// Sorts the nodes into groups, such that no path from a source to a sink needs two of them.
//
// Inner nodes that a link joins are put in one set, with a union-find. Sources and sinks join
// nothing, since no flow passes through them. Each large set is then a group, and small ones share.
import ./counting { Work }
import ./dinic { Link, Role }

// Small sets share a group of up to this many links, since setting up a search costs more than
// solving one of them. A group so small has too few phases to slow any of its sets much.
const shared_links = 64

// `homes` has the number of each node's group.
pub data Groups { count: Size, homes: List<Size> }

// A link is in the group of this end, which is an inner one if it has any.
pub fn owner_of(link: Link, roles: [Role]) -> Size {
  proved require link.from < roles.size

  if roles[link.from] == :inner { link.from } else { link.to }
}

pub fn group(roles: [Role], links: [Link], edit work: Work) -> Groups {
  proved require dinic.are_within(links, roles.size)
  claim result.keep_together(roles, links) and result.count <= links.size + 1
  claim work.since(old work) <= 2 * roles.size * links.size
  claim never panics
  claim terminates

  sets = sets_of(roles, links, edit work)
  var homes = List<Size>(), latest: Size = 0, filled = 0
  homes.reserve(roles.size)
  for node, parent in sets.parents {
    invariant homes.size == node and latest <= sets.sizes[..node].sum()
    invariant every done, home in homes { home <= latest and home == homes[sets.roots[done]] }

    size = sets.sizes[node]
    if filled > 0 and size > 0 and filled + size > shared_links {
      (latest, filled) = (latest + 1, 0)
    }

    filled += size
    homes.push(if parent == node { latest } else { homes[parent] })
  }

  // The links that have no inner end get the last group, unless there's only one other, and they're
  // too few to slow it.
  direct = links.size - sets.sizes.sum()
  if direct > if latest > 0 { 0 } else { max(shared_links, links.size / 8) } {
    latest += 1
    homes =
      List.filled_by(roles.size, node => if roles[node] == :inner { homes[node] } else { latest })
  }

  Groups { count: latest + 1, homes }
}

// Each set is a tree, whose root is its lowest node. `sizes` has a set's count of links at its
// root.
type Sets { parents: List<Size>, sizes: List<Size>, roots: ProofOnly<List<Size>> }

fn sets_of(roles: [Role], links: [Link], edit work: Work) -> Sets {
  proved require dinic.are_within(links, roles.size)
  claim result.parents.size == roles.size and is_forest(result.parents, result.roots)
  claim result.sizes.size == roles.size and result.sizes.sum() <= links.size
  claim every link in links { is_inside(link, roles, result.roots) }
  claim work.since(old work) <= 2 * roles.size * links.size
  claim never panics
  claim terminates

  var parents = List<Size>.filled_by(roles.size, node => node)
  var sizes = List<Size>.filled(roles.size, 0)
  spec var roots = parents
  for at, link in links {
    invariant parents.size == roles.size and is_forest(parents, roots)
    invariant sizes.size == roles.size and sizes.sum() <= at
    invariant every done in 0..at { is_inside(links[done], roles, roots) }
    invariant work.since(old work) <= 2 * roles.size * at

    owner = owner_of(link, roles)
    if roles[owner] != :inner { continue }
    root = root_of(owner, edit parents, proof_only(roots), edit work)
    sizes[root] += 1
    if roles[link.to] != :inner { continue }
    other = root_of(link.to, edit parents, proof_only(roots), edit work)
    if other != root {
      (low, high) = (min(root, other), max(root, other))
      parents[high] = low
      spec roots = roots.map(each => if each == high { low } else { each })
      sizes[low] += replace(edit sizes[high], 0)
    }
  }

  Sets { parents, sizes, roots: proof_only(roots) }
}

// This halves the path that it follows, so the trees stay shallow.
fn root_of(
  start: Size,
  edit parents: List<Size>,
  roots: ProofOnly<List<Size>>,
  edit work: Work,
) -> Size {
  proved require is_forest(parents, roots), start < parents.size
  claim is_forest(parents, roots) and result == roots[start]
  claim work.since(old work) <= start
  claim never panics
  claim terminates

  var node = start
  while parents[node] != node {
    decreases node

    work.step()
    parents[node] = parents[parents[node]]
    node = parents[node]
  }

  node
}

// Following the parents from any node leads down to its entry in `roots`.
spec fn is_forest(parents: [Size], roots: [Size]) -> Bool {
  roots.size == parents.size and every node, parent in parents {
    parent <= node
      and roots[node] <= node
      and roots[parent] == roots[node]
      and parents[roots[node]] == roots[node]
      and if parent == node { roots[node] == node }
  }
}

// If both ends are inner nodes, they have the same label.
spec fn is_inside(link: Link, roles: [Role], labels: [Size]) -> Bool {
  require link.from < roles.size, link.to < roles.size, labels.size == roles.size

  if roles[link.from] == :inner and roles[link.to] == :inner {
    labels[link.from] == labels[link.to]
  } else {
    true
  }
}

pub spec fn Groups.keep_together(self, roles: [Role], links: [Link]) -> Bool {
  dinic.are_within(links, roles.size)
    and @homes.size == roles.size
    and (every home in @homes { home < @count })
    and every link in links { is_inside(link, roles, @homes) }
}
