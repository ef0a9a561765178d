// The nodes whose group the caller has chosen.

// Keeps a node in the group with this name. Different names are different groups.
pub data Pin { node: Int, group: Text }

pub type PinError = unknown_node(Int) | two_groups(Int)

pub PinError is Shown {
  fn text(self) -> Text {
    match self {
      :unknown_node(node) => "node {node} is pinned, but isn't in the network"
      :two_groups(node) => "node {node} is pinned to two different groups"
    }
  }
}

// The named groups have the lowest numbers, in the order that the pins first name them.
pub type Pins {
  pub readonly names: List<Text>,
  pub readonly group_of: List<Size?>,
  numbers: Map<Text, Size>,
}
  claim every name: Text { @numbers.get(name) == @names.find(name) }
  claim every group, name in @names { @names.find(name) == some(group) }
  claim every pinned in @group_of {
    if pinned is some(group) { group < @names.size }
  }
  claim every group in 0..@names.size {
    any pinned in @group_of { pinned == some(group) }
  }

pub fn Pins.empty(node_count: Size) -> Pins {
  Pins { names: [], group_of: List.filled(node_count, none), numbers: Map() }
}

pub fn Pins.new(node_count: Size, requested: [Pin]) -> Pins fails PinError {
  claim succeeds == are_valid(node_count, requested)
  claim if succeeds { result.group_of.size == node_count }
  claim if succeeds { result.are_just(requested) }

  var pins = Pins.empty(node_count)
  for at, pin in requested {
    invariant every earlier in requested[..at] { pins.has(earlier) }
    invariant every node in 0..node_count {
      pins.is_free(node) == requested[..at].all(earlier => earlier.node != node)
    }

    pins.add(pin)
  }

  pins
}

fn Pins.add(edit self, pin: Pin) fails PinError {
  claim @group_of.size == old @group_of.size
  claim succeeds
    == (0 <= pin.node < @group_of.size and ((old self).is_free(pin.node) or (old self).has(pin)))
  claim if succeeds { @has(pin) }
  claim every other: Pin {
    if (old self).has(other) { @has(other) }
  }

  claim every node in 0..@group_of.size {
    node == pin.node or @group_of[node] == (old @group_of)[node]
  }

  if not (0 <= pin.node < @group_of.size) { fail :unknown_node(pin.node) }
  group = @numbers.get(pin.group) else @names.size
  if @group_of[pin.node] is some(earlier) and earlier != group { fail :two_groups(pin.node) }
  if group == @names.size {
    @names.push(pin.group)
    @numbers[pin.group] = group
  }

  @group_of[pin.node] = group
}

pub fn Pins.number_of(self, name: Str) -> Size? { @numbers.get(name) }

pub fn Pins.is_free(self, node: Size) -> Bool { @group_of[node] is none }

// Whether each pin names a node that's there, and no two put one node in different groups.
pub spec fn are_valid(node_count: Int, requested: [Pin]) -> Bool {
  every pin in requested {
    0 <= pin.node < node_count
      and every other in requested { other.node != pin.node or other.group == pin.group }
  }
}

// Whether it has each of these pins, and no other node is pinned.
pub spec fn Pins.are_just(self, requested: [Pin]) -> Bool {
  has_all = every pin in requested { @has(pin) }
  has_all
    and every node in 0..@group_of.size { @is_free(node) == requested.all(pin => pin.node != node) }
}

pub spec fn Pins.has(self, pin: Pin) -> Bool {
  0 <= pin.node < @group_of.size
    and @group_of[pin.node] is some(group)
    and @names.find(pin.group) == some(group)
}

// Whether these labels, one for each node, have every pinned node in its group.
pub spec fn Pins.hold_in(self, labels: [Size]) -> Bool {
  labels.size == @group_of.size and every node, pinned in @group_of {
    if pinned is some(group) { labels[node] == group }
  }
}

// A named group has a pinned node, so a free node there is never alone.
pub proof fn Pins.accompany_free_nodes(self, labels: [Size]) {
  require @hold_in(labels)
  claim every node, home in labels {
    if @is_free(node) and home < @names.size { labels.count(group => group == home) > 1 }
  }
}
