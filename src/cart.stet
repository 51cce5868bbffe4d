// A four-wheeled cart's motion, millisecond by millisecond.
import cli
import ./cargo { Cargo }
import ./grid { Grid }
import ./ppm
import ./scale { scale_of }
import ./tile { Side }
import ./tire { Tire }
import ./trip { Corner, Milliseconds, Speed, Trip, WheelDistance }
import ./wheel { Radius }

pub type Interval = Int where 1 <= it <= 1000, "must be from 1 to 1000"

pub data Cart {
  radius: Radius = 300,             // of the wheels
  tire: Tire = 50,                  // their width
  gauge: WheelDistance = 1200,      // between the left and right wheels
  wheelbase: WheelDistance = 1800,  // between the axles
  speed: Speed = 3000,              // in millimeters a second
  interval: Interval = 10,          // the milliseconds between lines
  tile: Side? = none,               // the tile's side (what the picture's header says, by default)
  sound: cli.File? = none,          // also save the cart's noise, as a WAV
}

pub Cart is cli.Cli {
  radius as "--radius MM",
  tire as "--tire MM",
  gauge as "--gauge MM",
  wheelbase as "--wheelbase MM",
  interval as "--every MS",
  tile as "--tile MM",
  sound as "--sound FILE"
}

// The heights of the wheels at one time, in micrometers.
pub data Pose { front_left: u16, front_right: u16, rear_left: u16, rear_right: u16 }

pub fn Pose.wheels(self) -> [Int; 4] { [@front_left, @front_right, @rear_left, @rear_right] }

spec fn Pose.at(self, corner: Corner) -> Int {
  match corner {
    :front_left => @front_left
    :front_right => @front_right
    :rear_left => @rear_left
    :rear_right => @rear_right
  }
}

pub fn Pose.bed(self) -> Int { (@wheels().sum() + 2) / 4 }

pub fn Cart.roll(self, pose: Pose) -> F64 {
  tilt(Int(pose.front_left) + pose.rear_left - pose.front_right - pose.rear_right, @gauge)
}

pub fn Cart.pitch(self, pose: Pose) -> F64 {
  tilt(Int(pose.front_left) + pose.front_right - pose.rear_left - pose.rear_right, @wheelbase)
}

// In degrees. Two wheels' heights add up to `excess` micrometers more than the other two's.
fn tilt(excess: Int, apart: WheelDistance) -> F64 {
  (F64(excess) / F64(2000 * apart)).atan().to_degrees()
}

// These have an item for each millisecond from 0 to the run's end, both included.
pub data Run { poses: List<Pose>, cargo: List<Cargo> } where 2 <= poses.size == cargo.size

pub fn Run.end(self) -> Int { @poses.size - 1 }

pub fn Run.hop(self, ms: Int) -> Int { @cargo[ms].height - @poses[ms].bed() }

pub fn Cart.drive(self, picture: [u8], way: Trip) -> Run {
  claim if succeeds { result.end() == way.ms }

  // Each wheel follows its own ride over the picture.
  claim if succeeds {
    heights = ppm.read_deep_gray(picture)
    every corner: Corner {
      lines = @ride_of(corner, heights.grid, scale_of(heights, @tile), way)
      every ms, pose in result.poses { pose.at(corner) == height_at(lines, ms, way.ms) }
    }
  }

  claim if succeeds {
    result.cargo == cargo.carry(result.poses.map(pose => pose.bed()))
  }

  // The cargo is never below the bed, and nothing but gravity slows it.
  claim if succeeds {
    every ms, pose in result.poses { result.cargo[ms].height >= pose.bed() }
  }

  claim if succeeds {
    every ms in 1..result.cargo.size { result.cargo[ms].speed >= result.cargo[ms - 1].speed - 10 }
  }

  found = ppm.read_deep_gray(picture)
  poses = @poses_over(found.grid, scale_of(found, @tile), way)
  Run { poses, cargo: cargo.carry(poses.map(pose => pose.bed())) }
}

pub proof fn interval_leaves_motion_alone(
  options: Cart,
  interval: Interval,
  picture: [u8],
  way: Trip,
) {
  claim if options.drive(picture, way) returns run
      and Cart { ..options, interval }.drive(picture, way) returns other {
    other == run
  }
}

// The pose at each millisecond.
fn Cart.poses_over(self, heights: Grid<u16>, tile_mm: Side, way: Trip) -> List<Pose> {
  claim result.size == way.ms + 1
  claim every corner: Corner {
    lines = @ride_of(corner, heights, tile_mm, way)
    every ms, pose in result { pose.at(corner) == height_at(lines, ms, way.ms) }
  }

  front_left = spread_over(@ride_of(:front_left, heights, tile_mm, way), way.ms)
  front_right = spread_over(@ride_of(:front_right, heights, tile_mm, way), way.ms)
  rear_left = spread_over(@ride_of(:rear_left, heights, tile_mm, way), way.ms)
  rear_right = spread_over(@ride_of(:rear_right, heights, tile_mm, way), way.ms)
  List.filled_by(way.ms + 1, ms => Pose {
    front_left: front_left[ms],
    front_right: front_right[ms],
    rear_left: rear_left[ms],
    rear_right: rear_right[ms],
  })
}

// The heights that `ride` gives for one of the wheels.
fn Cart.ride_of(self, corner: Corner, heights: Grid<u16>, tile_mm: Side, way: Trip) -> List<u16> {
  path = way.path_of(corner, @gauge, @wheelbase)
  wheel.feel(heights, tile_mm, path, @radius, @tire).wheel_heights()
}

// The height at each millisecond, when `heights` are evenly spaced and joined by straight lines.
fn spread_over(heights: [u16], end: Milliseconds) -> List<u16> {
  require heights.size > 0

  claim result.size == end + 1
  claim result[0] == heights[0] and result[end] == heights[heights.size - 1]

  List.filled_by(end + 1, ms => height_at(heights, ms, end))
}

fn height_at(heights: [u16], ms: Int, end: Milliseconds) -> u16 {
  along = ms * (heights.size - 1)
  (line, past) = (along / end, along % end)
  if past == 0 { return heights[line] }

  weighted = heights[line] * (end - past) + heights[line + 1] * past
  u16((2 * weighted + end) / (2 * end))
}
