// The command line, and the files that it reads and writes.
import cli
import io
import ./design { Design }
import ./pictures { Picture }
import ./street

// Makes a cobbled street that repeats without seams. Lengths are in millimeters.
type Command =
  | lay(folder: cli.File, Design)  // lay a street, and save its pictures in a folder

Command is cli.Cli

fn lay(folder: Path, design: Design) {
  io.make_folders(folder)
  made = street.build(design)
  for picture in Picture.all { io.save("{folder}/{picture.name}.ppm", picture.encode(made)) }
}

fn main() -> u8 {
  command = cli.read<Command>("cobbles") catch e { return cli.report(e) }
  match command {
    :lay(folder, design) => lay(folder.path(), design) catch e {
      return io.report(1, "cobbles: {e}")
    }
  }

  0
}
