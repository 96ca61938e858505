// Decides which child gets each record, and counts where they went.

// The limit leaves room for a child on every core, and catches a slip of the finger.
pub type ChildCount = Int where 1 <= it <= 1024

// Where one key's records go. Children are numbered from 0.
pub type Route { pub readonly home: Size, pub readonly records: Size = 0 }

// Whether this child has got any of the key's records.
pub fn Route.reaches(self, child: Size) -> Bool { child == @home }

pub type Router {
  // In the order in which the keys first appeared. A key's position here is its number.
  pub readonly routes: Map<List<u8>, Route>,
  // How many records each child has got.
  pub readonly loads: List<Size>,
  pub readonly total: Size = 0,
}
  claim @loads.size >= 1
  claim every _, route in @routes { route.home < @loads.size }

  // Each record is counted for one child and for one key.
  claim @total == @loads.sum()
  claim @total == @routes.values().sum(route => route.records)

pub fn Router.new(children: ChildCount) -> Router {
  claim result.loads.size == children and result.routes.is_empty()

  Router { routes: Map(), loads: List.filled(children, Size(0)) }
}

// Returns the child that gets the next record with this key.
pub fn Router.route(edit self, key: [u8]) -> Size {
  claim result < @loads.size and @loads.size == (old @loads).size
  claim every child in 0..@loads.size {
    @loads[child] == (old @loads)[child] + Int(child == result)
  }

  // A record goes to its key's home, and no key ever moves house.
  claim @routes.get(key) is some(route) and result == route.home
  claim every known, route in old @routes { @routes.get(known)?.home == route.home }

  // New keys go to the children in turn. Unlike a hash, that's even when there are only a few.
  home = @routes.size % @loads.size
  edit route = @routes.get_or_insert(key, Route { home })
  child = route.home
  route.records += 1
  @loads[child] += 1
  @total += 1
  child
}
