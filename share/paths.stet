// The paths that a host can choose from. Each ride puts its path's bumps in a new order, and the
// stretches that are left over are smooth.

pub table Path | label: Str        | difficulty: Str | pebbles: Size | roots: Size | potholes: Size {
  duck_pond    | "Duck Pond Loop"  | "Gentle"        | 3             | 3           | 1
  orchard      | "Orchard Lane"    | "Bumpy"         | 2             | 4           | 3
  quarry       | "Old Quarry Road" | "Rough"         | 2             | 4           | 4
}
