// Tests of what `update` sends and refuses, for a floor and a budget.
import server/scenarios { CommandResult, run_command, write_file }
import ./scenes {
  Setup, contents_of, dot, expect_over_budget, expect_patch_gives_build, expect_update, grays,
  refusal, relit, repainted_wall, run_unwritten, run_update, speckled, update_line, with_scene,
}

test "an update reports what it sent, and its patch gives its build" with scenarios {
  with_scene(repainted_wall, () => {
    expect_update("--budget 1KiB --floor 40", [
      "ui/dot: 1 kept, 0 half, 0 fresh; exact",
      "wall: 0 kept, 2 half, 0 fresh; exact",
      "patch: 93 of 1024 bytes",
    ])

    expect contents_of("v2.patch").size == 93
  })
}

test "textures can be added, resized and removed" with scenarios {
  with_scene(Setup { ..repainted_wall, art: [("wall.ppm", dot), ("sky.ppm", dot)] }, () => {
    expect_update("--budget 1kB --floor 40", [
      "sky: new; exact",
      "wall: new; exact",
      "ui/dot: removed",
      "patch: 130 of 1000 bytes",
    ])
  })
}

test "a floor that doesn't fit is refused, with the budget that it needs" with scenarios {
  with_scene(repainted_wall, () => {
    expect_over_budget("--floor 30", budget: 82, needed: 83)
    expect run_update("--budget 83 --floor 30").stdout.ends_with("patch: 83 of 83 bytes\n")
  })
}

// Expects an update to be refused for one busy block, and to write nothing.
fn expect_out_of_reach(options: Str, worst: Str) {
  message = "1 block can't reach the quality floor on any budget. "
    + "The worst is in {worst}. Lower --floor, or pass --allow-busy"
  expect run_unwritten(update_line(options)) == refusal(message, exit_code: 4)
}

test "a floor that's out of reach is refused, with one that isn't" with scenarios {
  with_scene(repainted_wall, () => {
    write_file("art/wall.ppm", "P6 8 1 255\nAAAzzzAAAzzzz000z000zzzz")
    expect_out_of_reach("--budget 1MB --floor 40", "wall at 4,0, with 19.7 dB")
    expect run_update("--budget 1MB --floor 19.7").exit_code == 0
    expect run_update("--budget 1MB --floor 40 --allow-busy").stdout.contains("1 below the floor")
  })
}

const relit_block = Setup {
  old_art: [("t.ppm", speckled)],
  art: [("t.ppm", relit)],
  report: "t: 32.3 dB, worst block 32.3 dB at 0,0\n",
}

const half_sent = "t: 0 kept, 1 half, 0 fresh; 31.8 dB, worst block 31.8 dB at 0,0\n"

test "a block isn't busy if replacing half of it reaches the floor" with scenarios {
  with_scene(relit_block, () => {
    options = "--floor 31.8{each("", " --allow-busy")}"
    expect_over_budget(options, budget: 82, needed: 83)
    expect run_update("--budget 83 {options}")
      == CommandResult { stdout: "{half_sent}patch: 83 of 83 bytes\n" }
  })
}

test "a block is busy if every candidate misses the floor" with scenarios {
  with_scene(relit_block, () => {
    kept = "t: 1 kept, 0 half, 0 fresh; 31.0 dB, worst block 31.0 dB at 0,0; 1 below the floor\n"
    expect run_update("--budget 73 --floor 33 --allow-busy")
      == CommandResult { stdout: "{kept}patch: 73 of 73 bytes\n" }

    expect_out_of_reach("--budget 1000 --floor 33", "t at 0,0, with 31.8 dB")
  })
}

test "a block that can reach the floor is paid for before a better bargain" with scenarios {
  with_scene(relit_block, () => {
    write_file("old/a.ppm", grays(["A"]))
    write_file("art/a.ppm", grays(["F"]))
    expect run_command("encode old -o v1")
      == CommandResult { stdout: "a: exact\nt: 32.3 dB, worst block 32.3 dB at 0,0\n" }

    kept = "a: 1 kept, 0 half, 0 fresh; 35.4 dB, worst block 35.4 dB at 0,0\n"
    expect run_update("--budget 83 --floor 31.8 --allow-busy")
      == CommandResult { stdout: "{kept}{half_sent}patch: 83 of 83 bytes\n" }
  })
}

test "a block is brought up to the floor even if its artwork hasn't changed" with scenarios {
  with_scene(relit_block, () => {
    expect run_update("--budget 73 --floor 30").exit_code == 0
    again = "update art --old v2 -o v3 --patch v3.patch --floor 31.8 --allow-busy"
    expect run_command("{again} --budget 82").exit_code == 3
    expect run_command("{again} --budget 83")
      == CommandResult { stdout: "{half_sent}patch: 83 of 83 bytes\n" }
  })
}

test "a block that's good enough is kept, even with budget to spare" with scenarios {
  with_scene(relit_block, () => {
    expect run_update("--budget 1kB --floor 30 --good-enough 31").stdout.starts_with("t: 1 kept")
    for options in [
      "--floor 30",
      "--floor 30 --good-enough 31.1",
      "--floor 31.8 --good-enough 30",
    ] {
      expect run_update("--budget 1kB {options}").stdout == "{half_sent}patch: 83 of 1000 bytes\n"
    }
  })
}
