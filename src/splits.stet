// How a connected group falls apart when any one of its nodes is lost.
import graph { Graph }

// What a depth-first search knows of a node. Its branch is itself, and all that was found from it.
type Visit {
  order: Size,
  earliest_link: Size,  // The lowest `order` that any node of its branch is linked to.
  branch_size: Size = 1,
  severed: Size = 0,  // How many of its branch have no way around it.
  largest_severed_piece: Size = 0,
  links_followed: Size = 0,
}

// For each node that's connected to `start`, the size of the largest piece of their group that its
// loss leaves. Each link has to be in the graph both ways. This is Hopcroft and Tarjan's search for
// cut vertices, with a stack of its own since a group may be one long chain.
pub fn largest_pieces(links: Graph, start: Size) -> Map<Size, Int> {
  var visits = Map<Size, Visit>(), path: List<Size> = [start]
  visits[start] = Visit { order: 0, earliest_link: 0 }
  while path.last() is some(node) {
    if links.successors(node).get(visits[node].links_followed) is some(next) {
      visits[node].links_followed += 1
      if visits.get(next)?.order is some(order) {
        visits[node].earliest_link = min(visits[node].earliest_link, order)
      } else {
        visits[next] = Visit { order: visits.size, earliest_link: visits.size }
        path.push(next)
      }
    } else {
      _ = path.pop()
      if path.last() is some(parent) { visits[parent].add_branch(visits[node]) }
    }
  }

  Map.of_pairs(visits.map((node, visit) => {
    (node, max(visit.largest_severed_piece, visits.size - 1 - visit.severed))
  }))
}

fn Visit.add_branch(edit self, child: Visit) {
  @branch_size += child.branch_size
  @earliest_link = min(@earliest_link, child.earliest_link)
  if child.earliest_link >= @order {
    @severed += child.branch_size
    @largest_severed_piece = max(@largest_severed_piece, child.branch_size)
  }
}
