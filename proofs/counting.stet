// Why the number of shortcuts stays in proportion. Sort the positions of long cycles into layers,
// by how far each is from the next shortcut. No layer has more than one position for each shortcut,
// and the first half of the layers have exactly that.

part of shortcuts

pub spec fn Shortcuts.total(self, next: Packed) -> Int {
  range_list(0, next.size).count(position => @holds(position))
}

// It's 0 on a short cycle.
spec fn Shortcuts.layer(self, next: Packed, position: Int) -> Int {
  opaque

  if cycle_length(next, position) < @spacing { 0 } else { @reach(next, position) }
}

pub proof fn bounds_count(layout: Shortcuts, next: Packed) {
  spec served = mapping.on_long_cycles(next, layout.spacing)

  require layout.is_legal(next)

  claim served <= layout.total(next) * layout.spacing <= 2 * served

  prove every position in 0..next.size {
    (1 <= layout.layer(next, position) <= layout.spacing)
      == (cycle_length(next, position) >= layout.spacing)
  } by {
    is_in_a_gap(layout, next, position)
  }

  adds_layers(layout, next, layout.spacing)
}

proof fn adds_layers(layout: Shortcuts, next: Packed, layers: Int) {
  spec within =
    range_list(0, next.size).count(position => 1 <= layout.layer(next, position) <= layers)

  require layout.is_legal(next), layers >= 0
  decreases layers

  claim layout.total(next) * min(layers, min_gap(layout.spacing))
    <= within
    <= layout.total(next) * layers

  if layers > 0 {
    adds_layers(layout, next, layers - 1)
    adds_one_layer(layout, next, layers, next.size)
    layer_is_no_larger(layout, next, layers)
    if layers <= min_gap(layout.spacing) { layer_is_full(layout, next, layers) }
  }
}

proof fn adds_one_layer(layout: Shortcuts, next: Packed, layer: Int, size: Int) {
  spec positions = range_list(0, size)

  require layer >= 1, size >= 0
  decreases size

  claim positions.count(position => 1 <= layout.layer(next, position) <= layer)
    == positions.count(position => 1 <= layout.layer(next, position) <= layer - 1)
      + positions.count(position => layout.layer(next, position) == layer)

  if size > 0 { adds_one_layer(layout, next, layer, size - 1) }
}

// Each position in a layer stops at a different shortcut.
proof fn layer_is_no_larger(layout: Shortcuts, next: Packed, layer: Int) {
  require layout.is_legal(next), layer >= 1
  claim range_list(0, next.size).count(position => layout.layer(next, position) == layer)
    <= layout.total(next)

  members = range_list(0, next.size).filter(position => layout.layer(next, position) == layer)
  shortcuts = range_list(0, next.size).filter(position => layout.holds(position))
  prove every member in members { shortcuts.has(walk(next, member, layer)) } by {
    is_legal_at(layout, next, member)
    prove range_list(0, next.size)[walk(next, member, layer)] == walk(next, member, layer)
  }

  prove every a in members {
    every b in members { a == b or walk(next, a, layer) != walk(next, b, layer) }
  } by {
    mapping.walks_meet(next, a, layer, b, layer)
  }

  pigeonhole(members, member => walk(next, member, layer), shortcuts)
}

// Each shortcut's gap is long enough to have a position in the layer.
proof fn layer_is_full(layout: Shortcuts, next: Packed, layer: Int) {
  require layout.is_legal(next), 1 <= layer <= min_gap(layout.spacing)
  claim layout.total(next)
    <= range_list(0, next.size).count(position => layout.layer(next, position) == layer)

  members = range_list(0, next.size).filter(position => layout.layer(next, position) == layer)
  shortcuts = range_list(0, next.size).filter(position => layout.holds(position))
  prove every shortcut in shortcuts {
    member = walk(next, shortcut, layout.reach(next, shortcut) - layer)
    members.has(member) and layout.owner(next, member) == shortcut
  } by {
    steps = layout.reach(next, shortcut) - layer
    is_legal_at(layout, next, shortcut)
    short_cycles_have_none(layout, next, shortcut)
    inside_gap(layout, next, shortcut, steps)
    mapping.walk_stays_on_cycle(next, shortcut, steps)
    mapping.cycle_has_one_length(next, shortcut, walk(next, shortcut, steps))
    prove layout.layer(next, walk(next, shortcut, steps)) == layer
    prove range_list(0, next.size)[walk(next, shortcut, steps)] == walk(next, shortcut, steps)
  }

  pigeonhole(
    shortcuts,
    shortcut => walk(next, shortcut, layout.reach(next, shortcut) - layer),
    members,
  )
}
