// The command line, and the files that it reads and writes.
import cli
import io
import ./design { Design }
import ./pictures { Picture }
import ./ppm
import ./ride { NoScale, Ride, Route }
import ./street

// Makes a cobbled street that repeats without seams. Lengths are in millimeters.
type Command =
  | lay(folder: cli.File, Design)                 // lay a street, and save its pictures in a folder
  | ride(heights: cli.File, points: Route, Ride)  // print the bumps along a path of X,Y points

Command is cli.Cli

fn lay(folder: Path, design: Design) {
  io.make_folders(folder)
  made = street.build(design)
  for picture in Picture.all { io.save("{folder}/{picture.name}.ppm", picture.encode(made)) }
}

fn print_bumps(heights: Path, route: Route, options: Ride) {
  bumps = options.bumps(io.read(heights), route)
  io.with_stdout(add => options.write_table(bumps, add))
}

fn main() -> u8 {
  command = cli.read<Command>("cobbles") catch e { return cli.report(e) }
  match command {
    :lay(folder, design) => lay(folder.path(), design) catch e {
      return io.report(1, "cobbles: {e}")
    }
    :ride(heights, route, options) => print_bumps(heights.path(), route, options) catch e {
      return match e {
        io.Error(error) => io.report(1, "cobbles: {error}")
        ppm.Unreadable(why) => io.report(1, "cobbles: {heights} {why.message}")
        NoScale(_) => io.report(1, "cobbles: {heights} doesn't say its tile's size, so give --tile")
      }
    }
  }

  0
}
