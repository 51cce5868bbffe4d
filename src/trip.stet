// A cart's straight run: how long it lasts, and where its wheels go.
import ./waypoint { Waypoint }

// In millimeters a second.
pub type Speed = Int where 1 <= it <= 100_000, "must be from 1 to 100000"

// Between two wheels, in millimeters.
pub type WheelDistance = Int where 1 <= it <= 10_000, "must be from 1 to 10000"

pub type Milliseconds = Int where 1 <= it <= 600_000

pub table Refusal | message: LogLine {
  goes_nowhere    | "the two points must differ"
  too_long        | "the run would last over 600000 ms, so choose nearer points or a higher --speed"
}

pub table Corner | ahead: Int | left: Int {
  front_left     | 1          | 1
  front_right    | 1          | -1
  rear_left      | -1         | 1
  rear_right     | -1         | -1
}

pub data Trip { from: Waypoint, to: Waypoint, ms: Milliseconds } where from != to

pub fn Trip.new(from: Waypoint, to: Waypoint, speed: Speed) -> Trip {
  claim fails == (from == to or not arrives(from, to, speed, 600_000))
  claim if succeeds { result.from == from and result.to == to }
  claim if succeeds {
    arrives(from, to, speed, result.ms) and not arrives(from, to, speed, result.ms - 1)
  }

  if from == to { fail Refusal.goes_nowhere }

  // The distance is rounded up. The speed is also in micrometers a millisecond.
  micrometers = (1_000_000 * distance_squared(from, to) - 1).isqrt() + 1
  ms = micrometers.ceil_div(speed)
  proof squares_keep_order(speed * (ms - 1), micrometers - 1)
  proof squares_keep_order(micrometers, speed * ms)
  Trip { from, to, ms: Milliseconds.of(ms) else fail Refusal.too_long }
}

proof fn squares_keep_order(low: Int, high: Int) {
  claim if 0 <= low <= high { low * low <= high * high }
}

// Whether `ms` milliseconds are enough to get from one point to the other.
spec fn arrives(from: Waypoint, to: Waypoint, speed: Int, ms: Int) -> Bool {
  (across, down) = (1000 * (to.x - from.x), 1000 * (to.y - from.y))
  (speed * ms) * (speed * ms) >= across * across + down * down
}

fn distance_squared(from: Waypoint, to: Waypoint) -> Int {
  (across, down) = (to.x - from.x, to.y - from.y)
  across * across + down * down
}

// Where the wheel at one corner of a cart starts and ends.
pub fn Trip.path_of(
  self,
  corner: Corner,
  gauge: WheelDistance,
  wheelbase: WheelDistance,
) -> List<Waypoint> {
  (across, down) = (@to.x - @from.x, @to.y - @from.y)
  (ahead, left) = (corner.ahead * wheelbase, corner.left * gauge)
  x = @over_twice_the_length(ahead * across + left * down)
  y = @over_twice_the_length(ahead * down - left * across)
  [Waypoint { x: @from.x + x, y: @from.y + y }, Waypoint { x: @to.x + x, y: @to.y + y }]
}

// Halves round away from zero. It divides the squares, since floats could misjudge a near half.
fn Trip.over_twice_the_length(self, amount: Int) -> Int {
  halves = Int(i128(amount) * amount / distance_squared(@from, @to)).isqrt()
  amount.sign() * ((halves + 1) / 2)
}
