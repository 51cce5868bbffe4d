fn trip_to(x: Int, y: Int, speed: Speed = 100_000) -> Trip {
  Trip(Waypoint { x: 0, y: 0 }, Waypoint { x, y }, speed)
}

test "a run's time is rounded up, and may be 600000 ms but no more" {
  expect trip_to(0, 1).ms == 1 and trip_to(-30, 40, 1000).ms == 50 and trip_to(1, 1, 1).ms == 1415
  expect trip_to(3600, -4800, 10).ms == 600_000
  expect trip_to(1, 1_000_000, 1667).ms == 599_881
  expect trip_to(1, 6000, 10) fails :too_long
  expect trip_to(0, 0) fails :goes_nowhere
}

fn offsets(trip: Trip, gauge: WheelDistance, wheelbase: WheelDistance) -> Text {
  Corner.all.map(corner => "{trip.path_of(corner, gauge, wheelbase)[0]}").join(" ")
}

test "driving down the picture, left is the picture's right" {
  expect offsets(trip_to(0, 9), 1200, 1800) == "600,900 -600,900 600,-900 -600,-900"
  expect offsets(trip_to(9, 0), 1200, 1800) == "900,-600 900,600 -900,-600 -900,600"
}

test "an offset is rounded once, with halves away from zero" {
  expect offsets(trip_to(0, 49), 1, 3) == "1,2 -1,2 1,-2 -1,-2"

  // The front left wheel is at 2.1 + 0.4, 2.8 - 0.3.
  expect offsets(trip_to(3, 4), 1, 7) == "3,3 2,3 -2,-3 -3,-3"
}

test "each wheel keeps to the millimeter nearest its corner" (
  to: (i16, i16),
  gauge: WheelDistance,
  wheelbase: WheelDistance,
) {
  if to == (0, 0) { return }

  heading = F64(to.1).atan2(F64(to.0))
  (angle, away) = (F64(gauge).atan2(F64(wheelbase)), F64(gauge).hypot(F64(wheelbase)) / 2)
  for i, (turn, reach) in [(-angle, away), (angle, away), (angle, -away), (-angle, -away)] {
    path = trip_to(to.0, to.1).path_of(Corner.all[i], gauge, wheelbase)
    expect F64(path[0].x).is_near(reach * (heading + turn).cos(), 0.500001)
    expect F64(path[0].y).is_near(reach * (heading + turn).sin(), 0.500001)
    expect path[1] == Waypoint { x: path[0].x + to.0, y: path[0].y + to.1 }
  }
}

test "the widest cart's wheels go beyond the points' range" {
  far = 1_000_000
  trip = Trip(Waypoint { x: -far, y: -far }, Waypoint { x: far, y: far }, 100_000)
  expect trip.ms == 28_285
  expect trip.path_of(:front_left, 10_000, 10_000)[1] == Waypoint { x: 1_007_071, y: far }
}
