// A slow, plain model of `cart`, and the test that compares the two. The model takes its wheels'
// heights from what `ride` prints, which ride_model.tests checks.
import server/scenarios
import ../cart
import ../main { with_tool }
import ../trip
import ./generated { PictureSide, Place, TileSide, TireWidth, WheelRadius }
import ./picture_files { write_heights }
import ./tables { thousandths_from }

// One wheel's height at each millisecond, from the lines that `ride` prints for it.
fn plain_wheel(lines: [List<F64>], end: Int) -> List<F64> {
  List.filled_by(end + 1, ms => {
    var total = 0.0
    for i, line in lines {
      total += line[4] * F64(max(end - (i * end - ms * (lines.size - 1)).abs(), 0))
    }

    (total / F64(end)).round()
  })
}

// A line for each millisecond, in thousandths.
fn plain_motion(wheels: [List<F64>], gauge: Int, wheelbase: Int) -> List<List<F64>> {
  beds = List.filled_by(wheels[0].size, ms => (wheels.sum(wheel => wheel[ms]) / 4).round())
  var lines = List<List<F64>>(), height = beds[0], speed = 0.0
  for ms, bed in beds {
    var knock = 0.0
    if ms > 0 {
      was_above = height > beds[ms - 1]
      speed -= 10
      height += speed
      if height <= bed {
        if was_above { knock = bed - beds[ms - 1] - speed }
        height = bed
        speed = bed - beds[ms - 1]
      }
    }

    (a, b, c, d) = (wheels[0][ms], wheels[1][ms], wheels[2][ms], wheels[3][ms])
    roll = ((a + c) / 2 - (b + d) / 2).atan2(F64(1000 * gauge)).to_degrees()
    pitch = ((a + b) / 2 - (c + d) / 2).atan2(F64(1000 * wheelbase)).to_degrees()
    angles = [roll, pitch].map(angle => (1000 * angle).round())
    lines.push([F64(1000 * ms), a, b, c, d, bed, angles[0], angles[1], height - bed, 1000 * knock])
  }

  lines
}

type CartSpeed = Int where 500 <= it <= 100_000

test "cart agrees with four rides and a plain model, whatever --every is" (
  side: PictureSide,
  levels: [u16; 36],
  tile: TileSide,
  from: (Place, Place),
  to: (Place, Place),
  wheel: (WheelRadius, TireWidth),
  gauge: trip.WheelDistance,
  wheelbase: trip.WheelDistance,
  speed: CartSpeed,
  interval: cart.Interval,
) with scenarios {
  if from == to { return }

  with_tool(() => {
    // On the lower ground, the cargo lands more often.
    flatness = each(u16(1), 50)
    write_heights("any.ppm", ["tile 999 mm"], levels[..side * side].map(level => level / flatness))
    common = "--radius {wheel.0} --tire {wheel.1} --tile {tile}"
    (across, down) = (F64(to.0 - from.0), F64(to.1 - from.1))
    length = (across * across + down * down).sqrt()
    end = (1000 * length / F64(speed)).ceil().to_int() else panic("a run is finite")
    wheels = [(1, 1), (1, -1), (-1, 1), (-1, -1)].map(((front, left)) => {
      (ahead, aside) = (F64(front * wheelbase) / 2, F64(left * gauge) / 2)
      x = ((ahead * across + aside * down) / length).round()
      y = ((ahead * down - aside * across) / length).round()
      points = [from, to].map(point => "{F64(point.0) + x},{F64(point.1) + y}").join(" ")
      plain_wheel(thousandths_from("ride any.ppm {points} {common}"), end)
    })

    motion = plain_motion(wheels, gauge, wheelbase)
    options = "{common} --gauge {gauge} --wheelbase {wheelbase} --speed {speed}"
    command = "cart any.ppm {from.0},{from.1} {to.0},{to.1} {options}"
    expect thousandths_from("{command} --every 1") == motion

    lines = thousandths_from("{command} --every {interval}")
    expect lines.size == 1 + end.ceil_div(interval) and lines[0] == motion[0]
    for i in 1..lines.size {
      since = motion[(i - 1) * interval + 1..].first_items(interval)
      expect lines[i][..9] == since[since.size - 1][..9]
      expect lines[i][9] == since.map(line => line[9]).max()
    }
  })
}
