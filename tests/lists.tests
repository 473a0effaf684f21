// Makes the stops and the lists of them that the tests plan for.
import linestops { Stop }

pub fn stop(position: Int, weight: Int = 1, due: Int? = none) -> Stop {
  Stop { position, weight, deadline: due }
}

// With few values, stops often share a position, sit at the start, or tie.
pub type Near = Int where -6 <= it <= 6
pub type Light = Int where 0 <= it <= 20
pub type Soon = Int where -1 <= it <= 40
pub data Sample { position: Near, weight: Light, deadline: Soon? }

pub fn stops_of(samples: [Sample]) -> List<Stop> {
  samples.map(sample => stop(sample.position, sample.weight, sample.deadline))
}

// Multiplies the positions and deadlines by `far`, and the weights by `heavy`. No route is as long
// as the largest Int, so that stands for any later deadline.
pub fn scaled(stops: [Stop], far: Int, heavy: Int) -> List<Stop> {
  stops.map(small => Stop {
    position: small.position * far,
    weight: small.weight * heavy,
    deadline: small.deadline.map(deadline => deadline.checked_mul(far) else Int.max_value()),
  })
}

// The README's example, in which only the stop at 40 has a deadline.
pub fn example(deadline: Int?) -> List<Stop> {
  [stop(-20), stop(-2, 10), stop(3, 10), stop(40, due: deadline)]
}

// The stops are spread evenly around 50,000, and every fourth has a deadline.
pub fn five_hundred() -> List<Stop> {
  List.filled_by(500, i => Stop {
    position: 7919 * i % 100_001,
    weight: 1 + i % 7,
    deadline: if i % 4 == 0 { 20_000 + 104_729 * i % 250_001 } else { none },
  })
}

// Heavy stops cluster near the start, which is 0, and every fourth stop has a deadline.
pub fn busy_aisle(size: Int = 500) -> List<Stop> {
  List.filled_by(size, i => {
    x = 1 + (i + 1) * (i + 1) / 5
    Stop {
      position: if i % 2 == 0 { x } else { -x },
      weight: 1 + 100_000 / (x + 100),
      deadline: if i % 4 == 0 { 5 * x } else { none },
    }
  })
}
