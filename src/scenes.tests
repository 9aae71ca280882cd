// What the tests of the commands share: the scenes that they start from, and what they expect.
import file_details
import server/scenarios { CommandResult, main_host, read_file_bytes, run_command, write_file }
import ./main { on_machine }

// ## Pictures

pub const stripes = "P6 8 1 255\nAAAzzzAAAzzzabcabcxyzxyz"
pub const repainted = "P6 8 1 255\nEEEuuuEEEuuuxyzabcxyzabc"
pub const dot = "P6 1 1 255\nrgb"

// Against the second picture, the first one's block has 31.0 dB. Replacing half of it reaches
// 31.8 dB, which a fresh encoding misses.
pub const speckled = "P6 4 4 255\nM^CUDZLGO^`OSBfPW_aPZSCLhMY]Y^ZAbPA\\MXMSO[AEHENE"
pub const relit = "P6 4 4 255\nPaFXG]OJRacRVEi\\dadS]VFOkP\\`\\a]DeSD_P[PVR^DHKHQH"

// Each letter is a block of one gray, and each string a row of blocks.
pub fn grays(rows: [Str]) -> Text {
  pixels = rows.map(row => row.char_list().map(gray => "{gray}".repeat(12)).join("").repeat(4))
  "P6 {4 * rows[0].size} {4 * rows.size} 255\n{pixels.join("")}"
}

// ## Scenes

// The files in the folders `old` and `art`. If `old` has any, it's encoded as the build v1, which
// has to print `report` if that's given. There's also a folder named `empty`.
pub data Setup {
  old_art: List<(Text, Text)> = [],
  art: List<(Text, Text)> = [],
  report: Text? = none,
}

pub fn with_scene(setup: Setup, scene: fn()) {
  on_machine(() => {
    write_file("empty/.keep", "")
    for (name, contents) in setup.old_art { write_file("old/{name}", contents) }
    for (name, contents) in setup.art { write_file("art/{name}", contents) }
    if not setup.old_art.is_empty() {
      encoded = run_command("encode old -o v1")
      expect encoded == CommandResult { stdout: setup.report else encoded.stdout }
    }

    scene()
  })
}

// There's no build yet.
pub const first_artwork = Setup { art: [("wall.ppm", stripes), ("ui/dot.ppm", dot)] }

// With no floor, the budgets 73, 83 and 93 give three different builds.
pub const repainted_wall = Setup {
  old_art: first_artwork.art,
  art: [("wall.ppm", repainted), ("ui/dot.ppm", dot)],
}

// Both blocks of the wall have changed, at 10 bytes each.
pub const recolored_wall = Setup {
  old_art: [("wall.ppm", grays(["AA"]))],
  art: [("wall.ppm", "P6 8 4 255\n{"xyz".repeat(32)}")],
  report: "wall: exact\n",
}

pub const both_halves = "wall: 0 kept, 2 half, 0 fresh; exact"

// The texture a has been moved to b, and perhaps changed.
pub fn moved(before: Str, after: Str) -> Setup {
  Setup { old_art: [("a.ppm", before)], art: [("b.ppm", after)] }
}

// ## The disk

pub fn contents_of(path: Str) -> List<u8> { read_file_bytes(path) else panic("a file is missing") }

pub fn all_files() -> Map<Text, List<u8>> { main_host().edit_disk(disk => copy disk.files) }

pub fn make_link(at: Path, target: Path) {
  main_host().edit_disk(disk => {
    with Fs, Disk, FileInfo, FileControl = edit disk { file_details.make_symlink(target, at) }
  })
}

// ## Running commands

pub fn update_line(options: Str) -> Text { "update art --old v1 -o v2 --patch v2.patch {options}" }

pub fn run_update(options: Str) -> CommandResult { run_command(update_line(options)) }

// Runs a command, and expects it to change and create no file.
pub fn run_unwritten(command: Str) -> CommandResult {
  had = all_files()
  outcome = run_command(command)
  expect all_files() == had
  outcome
}

pub fn expect_success(command: Str) {
  outcome = run_command(command)
  expect (outcome.exit_code, outcome.stderr) == (0, "")
}

// Expects a patch to turn v1 into this build.
pub fn expect_patch_gives_build(patch_file: Str = "v2.patch", build_file: Str = "v2") {
  expect run_command("apply v1 {patch_file} -o mine") == CommandResult {}
  expect contents_of("mine") == contents_of(build_file)
}

// Expects an update to print these lines, and its patch to give its build.
pub fn expect_update(options: Str, lines: [Str]) {
  expect run_update(options) == CommandResult { stdout: "{lines.join("\n")}\n" }
  expect_patch_gives_build()
}

pub fn refusal(message: Str, exit_code: Int = 1) -> CommandResult {
  CommandResult { exit_code, stderr: "texpatch: {message}\n" }
}

// Expects an update to be refused with the budget that it needs, and to write nothing.
pub fn expect_over_budget(options: Str, budget: Int, needed: Int) {
  message = "the quality floor doesn't fit the budget: "
    + "it needs {needed} bytes, and the budget is {budget}"
  expect run_unwritten(update_line("--budget {budget} {options}")) == refusal(message, exit_code: 3)
}
