// These tests run the real main on a simulated machine.
import file_details
import server/scenarios {
  CommandResult, check_all_or_nothing, main_host, read_file_bytes, run_command, write_file,
}
import sim

// Only this file can name `main`, so every scene starts here.
pub fn on_machine(scene: fn()) { scenarios.run(main, autostart: false, scene) }

const stripes = "P6 8 1 255\nAAAzzzAAAzzzabcabcxyzxyz"

fn with_artwork(scene: fn()) {
  scenarios.run(
    main,
    autostart: false,
    files: [("art/wall.ppm", stripes), ("art/ui/dot.ppm", "P6 1 1 255\nrgb"), ("empty/.keep", "")],
    scene,
  )
}

fn expect_success(arguments: Str) {
  outcome = run_command(arguments)
  expect (outcome.exit_code, outcome.stderr) == (0, "")
}

fn refusal(message: Str, exit_code: Int = 1) -> CommandResult {
  CommandResult { exit_code, stderr: "texpatch: {message}\n" }
}

fn contents_of(path: Str) -> List<u8> { read_file_bytes(path) else panic("a file is missing") }

test "artwork is encoded, and decoded under the same names" with scenarios {
  with_artwork(() => {
    expect run_command("encode art -o v1")
      == CommandResult { stdout: "ui/dot: exact\nwall: exact\n" }
    expect_success("decode v1 -o seen")
    expect contents_of("seen/ui/dot.pam").ends_with(concat(["ENDHDR\nrgb", [255]]))
    expect contents_of("seen/wall.pam").starts_with("P7\nWIDTH 8\nHEIGHT 1\n")
  })
}

test "bad input is refused, and nothing is written" with scenarios {
  with_artwork(() => {
    expect run_command("encode art").exit_code == 2
    expect run_command("encode nowhere -o v1") == refusal("\"nowhere\": no such file or folder")
    expect run_command("encode empty -o v1") == refusal("\"empty\" has no .ppm or .pam files")
    expect run_command("encode art -o art/wall.ppm")
      == refusal("writing art/wall.ppm would change art")
    expect run_command("decode art/wall.ppm -o seen")
      == refusal("art/wall.ppm is damaged, or isn't a build")

    write_file("art/bad.ppm", "P6 1 1 255\n")
    expect run_command("encode art -o v1")
      == refusal("\"art/bad.ppm\": its size doesn't match its header")

    write_file("art/wall.PAM", stripes)
    expect run_command("encode art -o v1")
      == refusal("\"wall.PAM\" and wall.ppm would be the same texture")
    expect read_file_bytes("v1") is none
  })
}

test "whatever fails, a build is saved completely or not at all" with scenarios {
  with_artwork(() => check_all_or_nothing("encode art -o v1"))
}

const repainted = "P6 8 1 255\nEEEuuuEEEuuuxyzabcxyzabc"

// Writes the builds v1 and v2, and a patch from one to the other.
fn write_two_releases() {
  expect_success("encode art -o v1")
  write_file("art/wall.ppm", repainted)
  expect_success("encode art -o v2")
  write_file(
    "v2.patch",
    patch.between(build.read(contents_of("v1")), build.read(contents_of("v2"))),
  )
}

test "a patch gives the new build, or else nothing" with scenarios {
  with_artwork(() => {
    write_two_releases()
    write_file("cut", contents_of("v2.patch")[..80])
    expect_success("encode art/ui -o other")
    expect run_command("apply v1 cut -o mine") == refusal("cut is damaged, or isn't a patch")
    expect run_command("apply other v2.patch -o mine")
      == refusal("v2.patch wasn't made for the build in other")
    expect read_file_bytes("mine") is none

    expect_success("apply v1 v2.patch -o mine")
    expect contents_of("mine") == contents_of("v2")
  })
}

test "a patch may be padded by hand, but only with zeros" with scenarios {
  with_artwork(() => {
    write_two_releases()
    padded = contents_of("v2.patch") + List.filled(1000, u8(0))
    write_file("spoiled", padded + [' '])
    expect run_command("apply v1 spoiled -o mine")
      == refusal("spoiled is damaged, or isn't a patch")
    expect read_file_bytes("mine") is none

    write_file("padded", padded)
    expect_success("apply v1 padded -o mine")
    expect contents_of("mine") == contents_of("v2")
  })
}

test "whatever fails, a build that's patched in place is the old one or the new" with scenarios {
  with_artwork(() => {
    write_two_releases()
    check_all_or_nothing("apply v1 v2.patch -o v1")
  })
}

// Runs a scene in which the wall has been repainted since v1.
fn with_repainted_wall(scene: fn()) {
  with_artwork(() => {
    expect_success("encode art -o v1")
    write_file("art/wall.ppm", repainted)
    scene()
  })
}

fn run_update(options: Str) -> CommandResult {
  run_command("update art --old v1 -o v2 --patch v2.patch {options}")
}

// Against the second picture, the first one's block has 31.0 dB. Replacing half of it reaches
// 31.8 dB, which a fresh encoding misses.
const speckled = "P6 4 4 255\nM^CUDZLGO^`OSBfPW_aPZSCLhMY]Y^ZAbPA\\MXMSO[AEHENE"
const relit = "P6 4 4 255\nPaFXG]OJRacRVEi\\dadS]VFOkP\\`\\a]DeSD_P[PVR^DHKHQH"

test "an update doesn't write over its inputs, or one output over the other" with scenarios {
  with_repainted_wall(() => {
    start = "update art --old v1 --budget 1kB --floor 30"
    expect run_command("{start} -o v1 --patch p") == refusal("writing v1 would change v1")
    expect run_command("{start} -o v2 --patch ./v1") == refusal("writing ./v1 would change v1")
    expect run_command("{start} -o v2 --patch ./v2") == refusal("writing v2 would change ./v2")
  })
}

fn make_link(at: Path, target: Path) {
  main_host().edit_disk(disk => {
    with Fs, Disk, FileInfo, FileControl = edit disk { file_details.make_symlink(target, at) }
  })
}

test "an output is judged by where its link leads, even if nothing is there yet" with scenarios {
  with_repainted_wall(() => {
    make_link("v2", "v2.patch")
    expect run_update("--budget 1kB --floor 30") == refusal("writing v2 would change v2.patch")
    expect read_file_bytes("v2.patch") is none

    make_link("latest", "art/sky.ppm")
    expect run_command("encode art -o latest") == refusal("writing latest would change art")
  })
}

test "a patch is saved through a link that leads to nothing yet" with scenarios {
  with_repainted_wall(() => {
    make_link("v2.patch", "elsewhere")
    expect run_update("--budget 1kB --floor 30").exit_code == 0
    expect contents_of("elsewhere").size == 93
  })
}

test "a patch isn't saved over its build on a disk that ignores case" with scenarios {
  with_repainted_wall(() => {
    main_host().edit_disk(disk => { disk.ignores_case = true })
    expect run_command("update art --old v1 -o v2 --patch V2 --budget 1kB --floor 30")
      == refusal("writing V2 would change v2")
    expect contents_of("v2").starts_with("TXB1")
  })
}

// Ways to name an output, each with the place that it leads to.
const output_names: List<(Text, Text)> = [
  ("a", "a"),
  ("A", "A"),
  ("link_to_a", "a"),
  ("link_to_link", "a"),
  ("empty/b", "empty/b"),
  ("link_to_empty/b", "empty/b"),
  ("V1", "input"),
  ("link_to_v1", "input"),
  ("link_into_art", "input"),
]

test "however its outputs are named, an update saves both unless they clash, and keeps its inputs"
    with scenarios {
  ((out, out_place), (patch_file, patch_place)) = (each(output_names), each(output_names))
  with_repainted_wall(() => {
    main_host().edit_disk(disk => { disk.ignores_case = true })
    make_link("link_to_a", "a")
    make_link("link_to_link", "link_to_a")
    make_link("link_to_empty", "empty")
    make_link("link_to_v1", "v1")
    make_link("link_into_art", "art/new")
    previous = contents_of("v1")

    outcome =
      run_command("update art --old v1 -o {out} --patch {patch_file} --budget 99 --floor 30")
    expect contents_of("v1") == previous and read_file_bytes("art/new") is none
    if out_place.equals_no_case_ascii(patch_place)
        or out_place == "input"
        or patch_place == "input" {
      expect outcome.exit_code == 1
    } else {
      expect outcome.exit_code == 0
      expect_success("apply v1 {patch_file} -o mine")
      expect contents_of("mine") == contents_of(out_place)
    }
  })
}

test "an update that's interrupted leaves a complete patch or none, and can be run again"
    with scenarios {
  with_repainted_wall(() => {
    check_all_or_nothing(
      "update art --old v1 -o v2 --patch v2.patch --budget 1kB --floor 30",
      reads: ["apply v1 v2.patch -o mine"],
      ignored_files: ["mine"],
    )
  })
}

test "an earlier run's patch is never left beside a later run's build" with scenarios {
  with_repainted_wall(() => {
    expect run_update("--budget 83 --floor 30").exit_code == 0
    simulate(() => { _ = run_update("--budget 93 --floor 30") })
    if contents_of("v2.patch").is_empty() { return }

    expect_success("apply v1 v2.patch -o mine")
    expect contents_of("mine") == contents_of("v2")
  })
}

test "two commands on one build act as if one ran after the other" (is_in_place: Bool)
    with scenarios {
  with_artwork(() => {
    write_two_releases()
    other = if is_in_place { "apply v1 v2.patch -o v1" } else { "decode v1 -o seen" }
    scenarios.check_concurrent("apply v1 v2.patch -o v1", other)
  })
}

// ## Borrowing

// Each letter is a block of one gray, and each string a row of blocks.
fn grays(rows: [Str]) -> Text {
  pixels = rows.map(row => row.char_list().map(gray => "{gray}".repeat(12)).join("").repeat(4))
  "P6 {4 * rows[0].size} {4 * rows.size} 255\n{pixels.join("")}"
}

// ## Padding

const both_halves = "wall: 0 kept, 2 half, 0 fresh; exact"

// ## Outputs that can't be saved

// Runs a scene in which an earlier update has left v2 and v2.patch, and the wall has changed again.
fn with_earlier_update(scene: fn()) {
  with_repainted_wall(() => {
    expect run_update("--budget 1MB --floor 30").exit_code == 0
    write_file("art/wall.ppm", "P6 8 1 255\n{"0".repeat(24)}")
    scene()
  })
}

test "a mistyped output leaves the other one as it was" with scenarios {
  (outputs, mistyped) =
    each(("-o nodir/v3 --patch v2.patch", "nodir/v3"), ("-o v2 --patch nodir/p", "nodir/p"))
  with_earlier_update(() => {
    had = (contents_of("v2"), contents_of("v2.patch"))
    expect run_command("update art --old v1 {outputs} --budget 1MB --floor 30")
      == refusal("\"{mistyped}\": no such file or folder")
    expect (contents_of("v2"), contents_of("v2.patch")) == had
    expect run_command("apply v2 v2.patch -o mine") == CommandResult {}
  })
}

fn all_files() -> Map<Text, List<u8>> { main_host().edit_disk(disk => copy disk.files) }

// test/run.sh tries pipes, since the fake disk takes any pipe's real path to be the working folder.
const unsavable: List<Text> = [
  "nodir/x", "nodir/", "v1/x", "link_to_nodir", "read_only/x", "read_only/file", "closed/x",
  "read_only_file", "link_to_file", "empty", "link_to_empty", "/dev/disk", "/dev/null",
]

fn make_unsavable_places() {
  for file in ["read_only/file", "read_only_file", "closed/file", "/dev/disk"] {
    write_file(file, "earlier")
  }

  make_link("link_to_nodir", "nodir/x")
  make_link("link_to_empty", "empty")
  make_link("link_to_file", "read_only_file")
  main_host().edit_disk(disk => {
    with Fs, Disk, FileInfo, FileControl = edit disk {
      file_details.chmod("read_only", 0o555)
      file_details.chmod("read_only_file", 0o444)
      file_details.chmod("closed", 0)
    }
  })
}

test "whichever output can't be saved, an update names it, and changes and creates nothing"
    with scenarios {
  place = each(unsavable)
  outputs = each(
    "-o {place} --patch v2.patch",
    "-o {place} --patch new",
    "-o v2 --patch {place}",
    "-o new --patch {place}",
  )

  with_earlier_update(() => {
    write_file("art/busy.ppm", speckled)
    make_unsavable_places()
    had = all_files()
    start = "update art --old v1 {outputs}"
    outcome = run_command("{start} --budget 1MB --floor 30")
    expect all_files() == had
    expect outcome.exit_code == 1 and outcome.stdout == "" and outcome.stderr.contains(place)

    // A floor that can't be met is reported first.
    expect run_command("{start} --budget 1 --floor 30").exit_code == 3
    expect run_command("{start} --budget 1MB --floor 40").exit_code == 4
    expect all_files() == had
  })
}

// ## Updates at the same time

// On the repainted wall, the budgets 73, 83 and 93 give three different builds.
fn update_to(out: Str, patch_file: Str, budget: Int) -> Text {
  "update art --old v1 -o {out} --patch {patch_file} --budget {budget} --floor 0"
}

test "two updates with the same outputs act as if one ran after the other" with scenarios {
  with_repainted_wall(() => {
    scenarios.check_concurrent(update_to("v2", "p", 83), update_to("v2", "p", 93))
  })
}

// What's at the outputs before the updates start.
type Leftovers = nothing | build_alone | empty_patch | other_pair | same_pair

fn Leftovers.write(self) {
  if self is :nothing { return }
  expect_success(update_to("v2", "p", if self is :same_pair { 83 } else { 73 }))
  if self is :build_alone { scenarios.remove_file("p") }
  if self is :empty_patch { write_file("p", "") }
}

test "two updates act as if one ran after the other, whatever was there and however it's named"
    with scenarios {
  set_time_limit(120s)
  leftovers = each(Leftovers.all)
  (out, patch_file) = each(("v2", "p"), ("empty/v2", "empty/p"), ("v3", "p3"))
  with_repainted_wall(() => {
    make_link("empty/v2", system.any_path("../v2"))
    make_link("empty/p", system.any_path("../p"))
    leftovers.write()
    scenarios.check_concurrent(update_to("v2", "p", 83), update_to(out, patch_file, 93))
  })
}

fn expect_matching_pair() {
  previous = build.read(contents_of("v1"))
  expect patch.apply(previous, contents_of("p")).bytes() == contents_of("v2")
}

test "three updates at once all succeed, and leave just a build and its patch" with scenarios {
  set_time_limit(120s)
  leftovers = each(Leftovers.all)
  with_repainted_wall(() => {
    names = Set.of(all_files().keys() + ["v2", "p"])
    leftovers.write()
    sim.set_max_delay(4s)
    exit_codes = simulate(only: [:slow], () => {
      runs = [73, 83, 93].map(budget => scenarios.start_command(update_to("v2", "p", budget)))
      runs.map(started => started.wait_for_exit(10m))
    })

    expect exit_codes.all(code => code == 0) and Set.of(all_files().keys()) == names
    expect_matching_pair()
  })
}

test "an update that's killed doesn't hold up one that's waiting, or the next" with scenarios {
  set_time_limit(120s)
  (leftovers, operation) = (each(Leftovers.nothing, Leftovers.other_pair), each(1..=200))
  with_repainted_wall(() => {
    leftovers.write()
    (_, was_killed) = sim.pause_at_file_operation(
      operation,
      1m,
      () => run_command(update_to("v2", "p", 83)),
      caller => {
        next = scenarios.start_command(update_to("v2", "p", 93))
        _ = next.wait_for_exit(1s)
        sim.kill(caller)
        next
      },
    )

    if operation == 200 { expect was_killed is none }  // So no operation was left out.
    if was_killed is some(next) { expect next.wait_for_exit(1s) == 0 }
  })
}

// ## Slips, one after another

test "a release survives one slip after another" with scenarios {
  scenarios.run(main, autostart: false, () => {
    for (folder, sky) in [("art1", "m"), ("art2", "m"), ("art3", "0"), ("png", "m")] {
      write_file("{folder}/sky.ppm", grays([sky]))
    }

    for folder in ["art1", "art3"] { write_file("{folder}/wall.ppm", grays(["AA"])) }
    write_file("art2/wall.ppm", "P6 8 4 255\n{"xyz".repeat(32)}")
    write_file("art2/wall.psd", "layers")
    write_file("png/wall.png", "not a picture that it reads")
    expect run_command("encode art1 -o v1") == CommandResult { stdout: "sky: exact\nwall: exact\n" }

    terms = "--old v1 --budget 1MB --floor 30"
    expect run_command("update art2 {terms} -o v2 --patch p") == CommandResult {
      stdout: "sky: 1 kept, 0 half, 0 fresh; exact\n{both_halves}\npatch: 93 of 1000000 bytes\n",
      stderr: "texpatch: skipped art2/wall.psd, which isn't a .ppm or .pam file\n",
    }

    had = all_files()
    for (slip, exit_code, named) in [
      ("art3 -o nodir/v3 --patch p", 1, "nodir/v3"),
      ("art3 -o v2 --patch nodir/p", 1, "nodir/p"),
      ("png -o v4 --patch p4", 1, "wall.png"),
      ("art3 -o v5 --patch p5 --pad 4K", 2, "--pad"),
      ("art3 -o v6 --patch p6 --floor 3", 2, "--floor"),
    ] {
      outcome = run_command("update {terms} {slip}")
      expect (outcome.exit_code, outcome.stdout) == (exit_code, "")
      expect outcome.stderr.contains(named) and all_files() == had
    }

    expect run_command("apply v2 p -o got") == CommandResult {}
  })
}

// ## A session, from first build to last

fn flat(gray: Str) -> Text { "P6 4 4 255\n{gray.repeat(48)}" }

test "one old build serves several updates, each on its own terms" with scenarios {
  scenarios.run(main, autostart: false, () => {
    write_file("old/a.ppm", flat("A"))
    write_file("old/ui/b.PPM", "P6 # by hand\n4 4\n255\n{"A".repeat(48)}")
    write_file("old/.draft.ppm", "not a picture")
    expect run_command("encode old -o v1") == CommandResult { stdout: "a: exact\nui/b: exact\n" }

    write_file("new/a.ppm", flat("B"))
    write_file("new/ui/b.ppm", flat("F"))
    (start, sent) = ("update new --old v1 --floor 30", "0 kept, 1 half, 0 fresh; exact")
    one_sent = "a: 1 kept, 0 half, 0 fresh; 49.3 dB, worst block 49.3 dB at 0,0\nui/b: {sent}\n"
    expect run_command("{start} -o v2 --patch p2 --budget 1KiB")
      == CommandResult { stdout: "{one_sent}patch: 83 of 1024 bytes\n" }
    expect run_command("{start} -o v3 --patch p3 --budget 93 --good-enough 50")
      == CommandResult { stdout: "a: {sent}\nui/b: {sent}\npatch: 93 of 93 bytes\n" }
    expect run_command("{start} -o v4 --patch p4 --budget 92 --good-enough 50")
      == CommandResult { stdout: "{one_sent}patch: 83 of 92 bytes\n" }

    expect run_command("apply v3 p2 -o got") == refusal("p2 wasn't made for the build in v3")
    expect run_command("{start} -o v1 --patch p5 --budget 1kB")
      == refusal("writing v1 would change v1")

    write_file("resized/a.ppm", "P6 5 1 255\n{"A".repeat(15)}")
    write_file("resized/c.ppm", "P6 1 1 255\nzzz")
    expect run_command("update resized --old v1 -o v6 --patch p6 --budget 1kB --floor 30")
      == CommandResult {
        stdout: "a: new; exact\nc: new; exact\nui/b: removed\npatch: 141 of 1000 bytes\n",
      }
  })
}

test "an output that's linked to an input while the update runs is still refused" with scenarios {
  operation = each(1..=80)
  with_repainted_wall(() => {
    previous = contents_of("v1")
    (outcome, _) = sim.pause_at_file_operation(
      operation,
      1m,
      () => run_update("--budget 1kB --floor 30"),
      _ => {
        if read_file_bytes("v2") is none { make_link("v2", "v1") }
        write_file("art/late.txt", "")
      },
    )

    // The warning shows that the link came after the first check, and before the artwork was
    // listed.
    if outcome.stderr.contains("late.txt") {
      expect outcome.exit_code == 1 and outcome.stderr.ends_with("writing v2 would change v1\n")
      expect contents_of("v1") == previous
    }
  })
}
