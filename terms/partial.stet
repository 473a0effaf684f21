// The terms in partial.stet's claims. They're kept out of proofs/, since a type's claim or a
// `proved require` that uses a term from there can't be published.
part of partial

// The route's numbers still fit after such a move.
pub spec fn Partial.can_move(self, distance: Int, weight: Int, stops: Int) -> Bool {
  distance >= 0
    and weight >= 0
    and 0 <= @time <= Int.max_value() - distance
    and @late + stops <= 1 << 56
    and 0 <= @waiting <= (1 << 126) - weight * distance
}

// For each of the routes, one that's as good is kept.
pub spec fn stands_in_for(kept: [Partial], routes: [Partial]) -> Bool {
  every route in routes {
    any other in kept { other.is_as_good_as(route) }
  }
}

pub spec fn is_ascending(numbers: [Int]) -> Bool {
  every later in 0..numbers.size {
    every earlier in 0..later { numbers[earlier] <= numbers[later] }
  }
}
