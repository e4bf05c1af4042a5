// Why `held_until` is exact: each of its answers has a route that lasts that long, and once no cell
// can improve on a neighbor's answer, no route lasts longer.
part of holding

spec fn is_justified(wood: Wood, until: [Tick]) -> Bool {
  every cell in 0..until.size {
    until[cell] == 0 or is_connected(wood, cell, until[cell] - 1)
  }
}

spec fn is_seeded(wood: Wood, until: [Tick]) -> Bool {
  until.size == wood.gone_at.size
    and every cell in 0..until.size { not wood.is_held[cell] or until[cell] >= wood.gone_at[cell] }
}

proof fn route_connects(wood: Wood, route: Route, cell: Int, tick: Int) {
  require is_route(wood, route.cells, cell, tick)
  claim is_connected(wood, cell, tick)
}

proof fn route_starts(wood: Wood, cell: Size) {
  require cell < wood.gone_at.size and wood.is_held[cell]
  claim is_connected(wood, cell, wood.gone_at[cell] - 1)

  route_connects(wood, Route { cells: [cell] }, cell, wood.gone_at[cell] - 1)
}

proof fn route_extends(wood: Wood, cell: Int, tick: Int, next: Int, earlier: Int) {
  require is_connected(wood, cell, tick) and are_neighbors(cell, next, wood.columns)
  require 0 <= next < wood.gone_at.size and earlier <= tick and earlier < wood.gone_at[next]
  claim is_connected(wood, next, earlier)

  prove every route: Route {
    if is_route(wood, route.cells, cell, tick) { is_connected(wood, next, earlier) }
  } by {
    route_connects(wood, Route { cells: route.cells + [next] }, next, earlier)
  }
}

proof fn no_route_lasts_longer(
  wood: Wood,
  until: [Tick],
  cells: [Int],
  cell: Int,
  tick: Int,
  at: Int,
) {
  require is_seeded(wood, until) and every other in 0..until.size { is_settled(wood, until, other) }
  require is_route(wood, cells, cell, tick) and 0 <= at < cells.size
  claim tick < until[cells[at]]
  decreases at

  if at > 0 {
    no_route_lasts_longer(wood, until, cells, cell, tick, at - 1)
  }
}

proof fn labels_are_exact(wood: Wood, until: [Tick], cell: Int, tick: Tick) {
  require is_seeded(wood, until) and is_justified(wood, until) and 0 <= cell < until.size
  require every other in 0..until.size { is_settled(wood, until, other) }
  claim (tick < until[cell]) == is_connected(wood, cell, tick)

  prove every route: Route {
    if is_route(wood, route.cells, cell, tick) { tick < until[cell] }
  } by {
    no_route_lasts_longer(wood, until, route.cells, cell, tick, route.cells.size - 1)
  }
}
