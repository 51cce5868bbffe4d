// The load, which lies loose on a cart's bed.

// Its height is in micrometers, and the others in micrometers a millisecond, which is also mm/s.
pub data Cargo {
  height: Int,
  speed: Int = 0,  // upward
  knock: Int = 0,  // the speed that it has just gained by landing
}

// The speed that's lost in a millisecond of flight.
const gravity = 10

// The cargo at each millisecond, from the bed's height at each.
pub fn carry(bed: [Int]) -> List<Cargo> {
  require bed.size > 0

  claim result.size == bed.size and result[0] == Cargo { height: bed[0] }
  claim every ms, cargo in result { cargo.height >= bed[ms] and cargo.knock >= 0 }
  claim every ms in 1..bed.size { result[ms].speed >= result[ms - 1].speed - 10 }

  // Nor is it ever seen to be snatched down: each millisecond's rise is at most 10 less than the
  // last.
  claim every ms in 2..bed.size {
    result[ms].height - result[ms - 1].height >= result[ms - 1].height - result[ms - 2].height - 10
  }

  var states: List<Cargo> = [Cargo { height: bed[0] }]
  for ms in 1..bed.size { states.push(states[ms - 1].next(bed[ms - 1], bed[ms])) }

  states
}

fn Cargo.next(self, bed_before: Int, bed: Int) -> Cargo {
  speed = @speed - gravity
  if @height + speed > bed { return Cargo { height: @height + speed, speed } }

  bed_speed = bed - bed_before
  Cargo {
    height: bed,
    speed: bed_speed,
    knock: if @height > bed_before { bed_speed - speed } else { 0 },
  }
}
