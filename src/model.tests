import ./samples { Small, SmallNode, bits_of }

// Moves a node, or its whole group, to the group of another node.
data Step { node: SmallNode, is_merge: Bool, beside: SmallNode }

test "every move and merge costs what it was priced at, and keeps the table a recount" (
  small: Small,
  steps: List<Step>,
) {
  network = small.network()
  codebook = Codebook(network)
  group_count = small.grouping().group_count
  var model = Model(codebook, small.grouping()), bundle = Bundle(group_count)
  for step in steps {
    home = model.group_of[step.node]
    group = model.group_of[step.beside]
    nodes = List
      .filled_by(network.node_count, node => Size(node))
      .filter(node => node == step.node or (step.is_merge and model.group_of[node] == home))
    bundle.fill(network, model.group_of, nodes)
    price = model.cost(codebook, bundle, group) - model.cost(codebook, bundle, home)
    before = bits_of(network, model.group_of)

    model.move(codebook, nodes, bundle, group)

    expect (bits_of(network, model.group_of) - before - price).abs() < 1e-9
    ends = network.edges.map(((from, to)) => (model.group_of[from], model.group_of[to]))
    for from in 0..group_count {
      for to in 0..group_count {
        expect model.links.between(from, to) == ends.count(
          ((a, b)) => (a == from and b == to)
            or (small.direction is :undirected and a == to and b == from)
        )
      }
    }
  }
}
