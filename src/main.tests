// Helpers that run the real main on a simulated machine. Each command's tests are in commands/,
// with the plain models of `ride` and `cart`, and the helpers for their pictures and tables.
import server/scenarios { main_host, read_file_bytes, run_command }

pub fn with_files(files: [(Str, [u8])], scene: fn()) {
  scenarios.run(main, autostart: false, files: files, scene)
}

// The machine starts with one file, named `note`, which is neither a picture nor a folder.
pub fn with_tool(scene: fn()) { with_files([("note", "not a picture")], scene) }

pub fn saved(path: Str) -> List<u8> { read_file_bytes(path) else panic("{path} wasn't saved") }

pub fn expect_refusal(arguments: Str, exit_code: Int, message: Str) {
  result = run_command(arguments)
  expect result.exit_code == exit_code and result.stdout == ""
  expect result.stderr.contains(message)
}

pub fn files_and_folders() -> (Map<Text, List<u8>>, Map<Text, Bool>) {
  main_host().edit_disk(disk => (disk.files, disk.folders))
}
