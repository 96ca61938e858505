// Decides which child gets each record, and counts where they went.

// The limit leaves room for a child on every core, and catches a slip of the finger.
pub const max_children = 1024
pub type ChildCount = Int where 1 <= it <= max_children

pub type RecordCount = Int where it >= 1

// A key is too rare to be called hot until it has had `hot_after` records.
pub data Policy { may_split: Bool = false, hot_after: RecordCount = 1000 }

// Where one key's records have gone. Children are numbered from 0.
pub type Route {
  pub readonly home: Size,
  // The other children that have got some of them.
  pub readonly helpers: List<Size> = [],
  pub readonly records: Size = 0,
}
  claim not @helpers.has(@home)
  claim every helper in @helpers { @helpers.count(each => each == helper) == 1 }

pub fn Route.is_split(self) -> Bool { not @helpers.is_empty() }

// Whether this child has got any of the key's records.
pub fn Route.reaches(self, child: Size) -> Bool { child == @home or @helpers.has(child) }

// Each child that has got any of the key's records, once.
pub fn Route.children(self) -> List<Size> {
  claim result == [@home] + @helpers

  var all: List<Size> = [@home]
  all.extend(@helpers)
  all
}

fn Route.count_record(edit self, child: Size) {
  claim @home == old @home and @records == old @records + 1
  claim @helpers == if (old self).reaches(child) { old @helpers } else { old @helpers + [child] }

  @records += 1
  if not @reaches(child) { @helpers.push(child) }
}

pub type Router {
  pub readonly policy: Policy,
  // In the order in which the keys first appeared. A key's position here is its number.
  pub readonly routes: Map<List<u8>, Route>,
  // How many records each child has got.
  pub readonly loads: List<Size>,
  pub readonly total: Size = 0,
}
  claim 1 <= @loads.size <= max_children
  claim every _, route in @routes { route.home < @loads.size }

  // No key is ever split unless the policy allows it.
  claim every _, route in @routes { @policy.may_split or not route.is_split() }

  // Each record is counted for one child and for one key.
  claim @total == @loads.sum()
  claim @total == @routes.values().sum(route => route.records)

pub fn Router.new(children: ChildCount, policy: Policy) -> Router {
  claim result.loads.size == children and result.routes.is_empty() and result.policy == policy

  Router { policy, routes: Map(), loads: List.filled(children, Size(0)) }
}

// Whether this key swamps its home, going by the records so far. A child's fair share is
// total / children. The key has over half of that, and its home is over it by more than a quarter.
pub fn Router.is_hot(self, route: Route) -> Bool {
  require route.home < @loads.size
  claim result
    == (route.records >= @policy.hot_after
      and 2 * route.records * @loads.size > @total
      and 4 * @loads[route.home] * @loads.size > 5 * @total)

  // Splitting is never in vain: some other child has had fewer records than the key's home.
  claim if result {
    any load in @loads { load < @loads[route.home] }
  }

  children = i128(@loads.size)
  route.records >= @policy.hot_after
    and 2 * children * route.records > @total
    and 4 * children * @loads[route.home] > 5 * @total
}

// Returns the child that gets the next record with this key.
pub fn Router.route(edit self, key: [u8]) -> Size {
  claim result < @loads.size and @loads.size == (old @loads).size and @policy == old @policy
  claim every child in 0..@loads.size {
    @loads[child] == (old @loads)[child] + Int(child == result)
  }

  // The key's route knows of every child that has got one of its records. So a key that isn't
  // split has had them all at its home.
  claim @routes.get(key) is some(route) and route.reaches(result)
  claim keeps_routes(old self, self)

  // It knows of no other child, and the other keys' routes are left alone.
  claim every child: Size {
    if @routes[key].reaches(child) {
      child == result or ((old @routes).get(key) is some(before) and before.reaches(child))
    }
  }

  claim every other: List<u8> {
    other == key or @routes.get(other) == (old @routes).get(other)
  }

  // A key is first split only when it's hot.
  claim if @routes[key].is_split() {
    (old @routes).get(key) is some(before) and (before.is_split() or (old self).is_hot(before))
  }

  // If it may be, it then is, and its records go to whoever has had the fewest.
  claim if @policy.may_split and (old @routes).get(key) is some(before) {
    if before.is_split() or (old self).is_hot(before) {
      every load in old @loads { (old @loads)[result] <= load }
    }
  }

  // New keys go to the children in turn. Unlike a hash, that's even when there are only a few.
  next_home = @routes.size % @loads.size
  number = @routes.position_or_insert(key, Route { home: next_home })
  route = @routes.value_at(number)
  is_spread = @policy.may_split and (route.is_split() or @is_hot(route))
  child = if is_spread { least_loaded(@loads) } else { route.home }

  @routes.value_at(number).count_record(child)
  @loads[child] += 1
  @total += 1
  child
}

// No key changes its number or its home, or forgets a child that it has reached.
pub spec fn keeps_routes(before: Router, after: Router) -> Bool {
  every key, was in before.routes {
    after.routes.position(key) == before.routes.position(key)
      and after.routes[key].home == was.home
      and after.routes[key].helpers.starts_with(was.helpers)
  }
}

fn least_loaded(loads: [Size]) -> Size {
  require not loads.is_empty()
  claim result < loads.size and every load in loads { loads[result] <= load }

  loads.find_min_by(load => load) else panic("there's at least one child")
}
