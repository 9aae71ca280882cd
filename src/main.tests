// Tests of `encode` and `apply`, and of the commands one after another. The other tests that run
// main are filed by subject, and all of them share scenes.tests.
import server/scenarios { CommandResult, check_all_or_nothing, run_command, write_file }
import ./scenes {
  Setup, both_halves, contents_of, expect_patch_gives_build, expect_success, first_artwork, grays,
  refusal, repainted_wall, run_unwritten, with_scene,
}

// Runs the real main on a simulated machine. Only this file can name it, so every scene starts
// here.
pub fn on_machine(scene: fn()) { scenarios.run(main, autostart: false, scene) }

test "artwork is encoded, and decoded under the same names" with scenarios {
  with_scene(first_artwork, () => {
    expect run_command("encode art -o v1")
      == CommandResult { stdout: "ui/dot: exact\nwall: exact\n" }
    expect_success("decode v1 -o seen")
    expect contents_of("seen/ui/dot.pam").ends_with(concat(["ENDHDR\nrgb", [255]]))
    expect contents_of("seen/wall.pam").starts_with("P7\nWIDTH 8\nHEIGHT 1\n")
  })
}

test "a command with no output, or with a picture for a build, is refused" with scenarios {
  with_scene(first_artwork, () => {
    expect run_unwritten("encode art").exit_code == 2
    expect run_unwritten("decode art/wall.ppm -o seen")
      == refusal("art/wall.ppm is damaged, or isn't a build")
  })
}

// ## Applying a patch

// Encodes the artwork afresh as v2, and writes a patch to that from v1.
fn write_second_release() {
  expect_success("encode art -o v2")
  write_file(
    "v2.patch",
    patch.between(build.read(contents_of("v1")), build.read(contents_of("v2"))),
  )
}

test "a patch gives the new build, or else nothing" with scenarios {
  with_scene(repainted_wall, () => {
    write_second_release()
    write_file("cut", contents_of("v2.patch")[..80])
    expect_success("encode art/ui -o other")
    expect run_unwritten("apply v1 cut -o mine") == refusal("cut is damaged, or isn't a patch")
    expect run_unwritten("apply other v2.patch -o mine")
      == refusal("v2.patch wasn't made for the build in other")
    expect_patch_gives_build()
  })
}

test "a patch may be padded by hand, but only with zeros" with scenarios {
  with_scene(repainted_wall, () => {
    write_second_release()
    padded = contents_of("v2.patch") + List.filled(1000, u8(0))
    write_file("spoiled", padded + [' '])
    expect run_unwritten("apply v1 spoiled -o mine")
      == refusal("spoiled is damaged, or isn't a patch")

    write_file("padded", padded)
    expect_patch_gives_build("padded")
  })
}

test "whatever fails, a build that's patched in place is the old one or the new" with scenarios {
  with_scene(repainted_wall, () => {
    write_second_release()
    check_all_or_nothing("apply v1 v2.patch -o v1")
  })
}

test "two commands on one build act as if one ran after the other" (is_in_place: Bool)
    with scenarios {
  with_scene(repainted_wall, () => {
    write_second_release()
    other = if is_in_place { "apply v1 v2.patch -o v1" } else { "decode v1 -o seen" }
    scenarios.check_concurrent("apply v1 v2.patch -o v1", other)
  })
}

// ## One command after another

test "one old build serves several updates, each on its own terms" with scenarios {
  with_scene(Setup {}, () => {
    write_file("old/a.ppm", grays(["A"]))
    write_file("old/ui/b.PPM", "P6 # by hand\n4 4\n255\n{"A".repeat(48)}")
    write_file("old/.draft.ppm", "not a picture")
    expect run_command("encode old -o v1") == CommandResult { stdout: "a: exact\nui/b: exact\n" }

    write_file("new/a.ppm", grays(["B"]))
    write_file("new/ui/b.ppm", grays(["F"]))
    (start, sent) = ("update new --old v1 --floor 30", "0 kept, 1 half, 0 fresh; exact")
    one_sent = "a: 1 kept, 0 half, 0 fresh; 49.3 dB, worst block 49.3 dB at 0,0\nui/b: {sent}\n"
    expect run_command("{start} -o v2 --patch p2 --budget 1KiB")
      == CommandResult { stdout: "{one_sent}patch: 83 of 1024 bytes\n" }
    expect run_command("{start} -o v3 --patch p3 --budget 93 --good-enough 50")
      == CommandResult { stdout: "a: {sent}\nui/b: {sent}\npatch: 93 of 93 bytes\n" }
    expect run_command("{start} -o v4 --patch p4 --budget 92 --good-enough 50")
      == CommandResult { stdout: "{one_sent}patch: 83 of 92 bytes\n" }

    expect run_command("apply v3 p2 -o got") == refusal("p2 wasn't made for the build in v3")
    expect run_command("{start} -o v1 --patch p5 --budget 1kB")
      == refusal("writing v1 would change v1")

    write_file("resized/a.ppm", "P6 5 1 255\n{"A".repeat(15)}")
    write_file("resized/c.ppm", "P6 1 1 255\nzzz")
    expect run_command("update resized --old v1 -o v6 --patch p6 --budget 1kB --floor 30")
      == CommandResult {
        stdout: "a: new; exact\nc: new; exact\nui/b: removed\npatch: 141 of 1000 bytes\n",
      }
  })
}

test "a release survives one slip after another" with scenarios {
  with_scene(Setup {}, () => {
    for (folder, sky) in [("art1", "m"), ("art2", "m"), ("art3", "0"), ("png", "m")] {
      write_file("{folder}/sky.ppm", grays([sky]))
    }

    for folder in ["art1", "art3"] { write_file("{folder}/wall.ppm", grays(["AA"])) }
    write_file("art2/wall.ppm", "P6 8 4 255\n{"xyz".repeat(32)}")
    write_file("art2/wall.psd", "layers")
    write_file("png/wall.png", "not a picture that it reads")
    expect run_command("encode art1 -o v1") == CommandResult { stdout: "sky: exact\nwall: exact\n" }

    terms = "--old v1 --budget 1MB --floor 30"
    expect run_command("update art2 {terms} -o v2 --patch p") == CommandResult {
      stdout: "sky: 1 kept, 0 half, 0 fresh; exact\n{both_halves}\npatch: 93 of 1000000 bytes\n",
      stderr: "texpatch: skipped art2/wall.psd, which isn't a .ppm or .pam file\n",
    }

    for (slip, exit_code, named) in [
      ("art3 -o nodir/v3 --patch p", 1, "nodir/v3"),
      ("art3 -o v2 --patch nodir/p", 1, "nodir/p"),
      ("png -o v4 --patch p4", 1, "wall.png"),
      ("art3 -o v5 --patch p5 --pad 4K", 2, "--pad"),
      ("art3 -o v6 --patch p6 --floor 3", 2, "--floor"),
    ] {
      outcome = run_unwritten("update {terms} {slip}")
      expect (outcome.exit_code, outcome.stdout) == (exit_code, "")
      expect outcome.stderr.contains(named)
    }

    expect run_command("apply v2 p -o got") == CommandResult {}
  })
}
