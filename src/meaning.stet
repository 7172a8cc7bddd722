// What the language means, in plain mathematics. Only claims use this.

// A value, whatever its layout in memory.
pub spec type Thing = integer(Int) | list(List<Thing>)

pub spec fn Thing.items(self) -> [Thing] {
  if self is :list(items) { items } else { [] }
}
