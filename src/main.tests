// Runs the real main on a simulated machine, and tests how it reports failures. Each command's own
// tests are in commands/, with the plain models of `ride` and `cart`, and the other shared helpers.
import server/scenarios { CommandResult, main_host, read_file_bytes, run_command }
import ./commands/picture_files { lettered, write_heights }

pub fn with_files(files: [(Str, [u8])], scene: fn()) {
  scenarios.run(main, autostart: false, files: files, scene)
}

// The machine starts with one file, named `note`, which is neither a picture nor a folder.
pub fn with_tool(scene: fn()) { with_files([("note", "not a picture")], scene) }

pub fn saved(path: Str) -> List<u8> { read_file_bytes(path) else panic("{path} wasn't saved") }

pub fn expect_refusal(arguments: Str, exit_code: Int, message: Str) {
  result = run_command(arguments)
  expect result.exit_code == exit_code and result.stdout == ""
  expect result.stderr.contains(message)
}

pub fn files_and_folders() -> (Map<Text, List<u8>>, Map<Text, Bool>) {
  main_host().edit_disk(disk => (disk.files, disk.folders))
}

test "each kind of failure has its own line and exit code" with scenarios {
  with_tool(() => {
    write_heights("height.ppm", ["tile 100 mm"], lettered("0AZa"))
    write_heights("edited.ppm", ["edited"], lettered("0AZa"))
    for (arguments, message) in [
      ("lay note --pixels 4", `"note": it isn't a folder`),
      ("ride missing 0,0 0,9", `"missing": no such file or folder`),
      ("ride note 0,0 0,9", "note isn't a binary PPM picture"),
      ("cart edited.ppm 0,0 0,100", "edited.ppm doesn't say its tile's size, so give --tile"),
    ] {
      expect run_command(arguments)
        == CommandResult { exit_code: 1, stderr: "cobbles: {message}\n" }
    }

    for (arguments, message) in [
      ("cart missing 5,5 5,5", "the two points must differ"),
      ("cart height.ppm 0,0 0,100 --sound ./height.ppm", "--sound is the height picture"),
      (
        "lay street --pixels 8 --length 400 --width 10 --track 2401",
        "--track must be from 0 to the tile's side",
      ),
    ] {
      expect run_command(arguments)
        == CommandResult { exit_code: 2, stderr: "cobbles: {message} (see --help)\n" }
    }
  })
}
