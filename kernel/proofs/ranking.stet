// Why node 1 of a tournament is the best slot of all.
part of ranking

proof fn none_beats_the_root(nodes: [Entry], node: Int) {
  require is_tournament(nodes), 1 <= node < nodes.size
  claim not nodes[node].score.beats(nodes[1].score)

  if node > 1 { none_beats_the_root(nodes, node / 2) }
}

proof fn is_a_leaf(nodes: [Entry], node: Int) {
  require is_tournament(nodes), 1 <= node < nodes.size
  decreases nodes.size - node
  claim nodes[node].slot < nodes.size / 2
    and nodes[node] == nodes[nodes.size / 2 + nodes[node].slot]

  if node < nodes.size / 2 {
    is_a_leaf(nodes, 2 * node)
    is_a_leaf(nodes, 2 * node + 1)
  }
}
