fn graph_of(nodes: Size, pairs: [(Int, Int)]) -> Graph {
  Graph.from_edges(nodes, pairs + pairs.map(((a, b)) => (b, a))) else panic("the nodes exist")
}

// Takes each node out in turn, and searches again from every other.
fn plain_largest_pieces(links: Graph, start: Size) -> Map<Size, Int> {
  group = links.reached([start])
  var largest = Map<Size, Int>()
  for lost in 0..links.node_count {
    if not group[lost] { continue }
    largest[lost] = 0
    for other in 0..links.node_count {
      if not group[other] or other == lost { continue }
      piece = links.reached_along([other], (_, to) => to != lost)
      largest[lost] = max(largest[lost], piece.count(is_in => is_in))
    }
  }

  largest
}

test "every graph of six nodes splits as a plain search says" {
  var pairs = List<(Int, Int)>()
  for a in 0..6 {
    for b in 0..a { pairs.push((a, b)) }
  }

  for bits in 0..1 << 15 {
    links = graph_of(6, pairs.filter(((a, b)) => (bits >> (a * (a - 1) / 2 + b)) & 1 == 1))
    expect largest_pieces(links, 0) == plain_largest_pieces(links, 0)
  }
}

type Node = Int where 0 <= it < 16

test "larger graphs split as a plain search says" (pairs: List<(Node, Node)>, start: Node) {
  links = graph_of(16, pairs.map(((a, b)) => (Int(a), Int(b))))
  expect largest_pieces(links, start) == plain_largest_pieces(links, start)
}

test "a chain of 100,000 is searched quickly, and without running out of stack" {
  largest = largest_pieces(graph_of(100_000, List.filled_by(99_999, at => (at, at + 1))), 0)
  expect largest.all((node, size) => size == max(node, 99_999 - node))
}
