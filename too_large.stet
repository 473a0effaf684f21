// Refuses a list whose numbers could overflow, so that nothing after it has to test for that.
import ./rules { numbers_fit }
import ./stop { Stop }

// The input's numbers are too large to work with exactly.
pub type TooLarge = distances | weights

TooLarge is Shown {
  fn text(self) -> Text {
    match self {
      :distances => "the round trips from the start to each stop add up to more than an Int holds"
      :weights => "the stops' weights add up to more than an Int holds"
    }
  }
}

// No order takes longer than going back to the start after every stop. So once this passes, any
// order's times fit in an Int, and its weighted total fits in an i128.
pub fn check_numbers(stops: [Stop], start: Int) fails TooLarge {
  claim succeeds == numbers_fit(stops, start)

  var trips = i128(0), weight = i128(0)
  for done, stop in stops {
    // A program that adds the package needs this to prove that the sum can't overflow.
    invariant 0 <= trips <= done * (1 << 65)

    trips += 2 * (i128(stop.position) - start).abs()
    weight += stop.weight
  }

  if trips > Int.max_value() { fail :distances }
  if weight > Int.max_value() { fail :weights }
}
