// The command line, and the files that it reads and writes.
import cli
import io
import ./cart { Cart }
import ./design { Design }
import ./pictures { Picture }
import ./ppm
import ./ride { Ride, Route }
import ./scale { NoScale }
import ./sound
import ./street
import ./timeline
import ./trip { Trip }
import ./waypoint { Waypoint }

// Makes a cobbled street that repeats without seams. Lengths are in millimeters.
type Command =
  | lay(folder: cli.File, Design)  // lay a street, and save its pictures in a folder
  | ride(heights: cli.File, points: Route, Ride)  // print the bumps along a path of X,Y points
  | cart(heights: cli.File, from: Waypoint, to: Waypoint, Cart)  // drive a cart from X,Y to X,Y

Command is cli.Cli

// Runs take turns: none changes a picture until it has a lock. That it's the right one, and is held
// to the end, is tested. A sound is one file that's replaced whole, so it needs none.
claim before io.remove(_, _) { io.lock returned _ }

claim before io.save(_, file) {
  io.lock returned _ or (last sound.to_wav returned wav and file == wav)
}

claim never uses files except [
  io.make_folders,
  io.lock,
  io.remove,
  io.save,
  io.read,
  io.is_same_file,
]

fn lay(folder: Path, design: Design) {
  // A run that stops halfway leaves some pictures missing, and not a mix of two streets.
  claim before io.save(_, _) { remove_pictures returned _ }

  // Only one street is made, and each file that's saved shows the map of it that its name says.
  claim street.build.calls.size <= 1
  claim before io.save(path, file) {
    last street.build(design) returned built and any picture: Picture {
      identical(path, path_of(picture, folder)) and picture.shows(built, file)
    }
  }

  io.make_folders(folder)
  made = street.build(design)

  // Only a folder has a `/.`. A bare slash would make an invalid Path of a folder such as `a/.`.
  _lock = io.lock("{folder}/.")
  remove_pictures(folder)
  for picture in Picture.all { io.save(path_of(picture, folder), picture.encode(made)) }
}

fn remove_pictures(folder: Path) {
  claim if succeeds {
    every picture: Picture {
      any io.remove(path) returned _ { identical(path, path_of(picture, folder)) }
    }
  }

  for picture in Picture.all { io.remove(path_of(picture, folder)) }
}

fn path_of(picture: Picture, folder: Path) -> Path { "{folder}/{picture.name}.ppm" }

fn print_bumps(heights: Path, route: Route, options: Ride) {
  profile = options.profile(io.read(heights), route)
  io.with_stdout(add => ride.write_table(profile, add))
}

type SoundOverPicture {}

fn drive_cart(heights: Path, way: Trip, options: Cart) {
  // A refused run changes no file, and the sound that's saved is that of the run.
  claim before io.save(_, file) {
    last Cart.drive returned driven and file == sound.to_wav(driven)
  }

  run = options.drive(io.read(heights), way)

  // This comes first, so that a sound that can't be saved leaves nothing printed.
  if options.sound is some(file) {
    if io.is_same_file(file.path(), heights) { fail SoundOverPicture {} }
    io.save(file.path(), sound.to_wav(run))
  }

  io.with_stdout(add => timeline.write(options, run, add))
}

fn carry_out(command: Command) {
  match command {
    :lay(folder, design) => lay(folder.path(), design)
    :ride(heights, route, options) => print_bumps(heights.path(), route, options)
    :cart(heights, from, to, options) => {
      drive_cart(heights.path(), Trip(from, to, options.speed), options)
    }
  }
}

// The folder or the picture that a command works on.
fn Command.file(self) -> cli.File {
  match self {
    :lay(folder, _) => folder
    :ride(heights, _, _) | :cart(heights, _, _, _) => heights
  }
}

// The exit code is 1 for trouble with a file, and 2 for a wrong command line.
fn main() -> u8 {
  command = cli.read<Command>("cobbles") catch e { return cli.report(e) }
  carry_out(command) catch e {
    file = command.file()
    return match e {
      io.Error(error) => io.report(1, "cobbles: {error}")
      ppm.Unreadable(why) => io.report(1, "cobbles: {file} {why.message}")
      NoScale(_) => io.report(1, "cobbles: {file} doesn't say its tile's size, so give --tile")
      trip.Refusal(refusal) => cli.report(cli.invalid("cobbles", refusal.message))
      SoundOverPicture(_) => cli.report(cli.invalid("cobbles", "--sound is the height picture"))
    }
  }

  0
}
