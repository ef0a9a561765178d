// Draws networks of tiers for the scripts, with a generator that's easy to repeat in any language.

import roles { Direction, Network }

// A node's tier is its number divided by `size`. Each tier has `links` edges to the next, and
// `strays` more join any two nodes.
pub data Tiers { count: Int, size: Int, links: Int, is_ring: Bool = false, strays: Int = 0 }

pub data Lehmer { state: Int }

pub fn Lehmer.below(edit self, limit: Int) -> Int {
  @state = @state * 48_271 % 2_147_483_647
  @state % limit
}

pub fn Tiers.draw(self, direction: Direction, start: Int = 1) -> Network {
  var draws = Lehmer { state: start }, edges = List<(Int, Int)>()
  for tier in 0..if @is_ring { @count } else { @count - 1 } {
    for _ in 0..@links {
      source = @size * tier + draws.below(@size)
      edges.push((source, @size * ((tier + 1) % @count) + draws.below(@size)))
    }
  }

  node_count = @count * @size
  for _ in 0..@strays {
    source = draws.below(node_count)
    edges.push((source, draws.below(node_count)))
  }

  Network(direction, node_count, edges)
}
