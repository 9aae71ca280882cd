// Tests of `update --pad`. command_line.tests has the sizes that it takes.
import server/scenarios { run_command, write_file }
import ./scenes {
  both_halves, contents_of, expect_over_budget, expect_patch_gives_build, expect_update, grays,
  recolored_wall, with_scene,
}

test "--pad adds as few zeros as it can to the patch, and none to the build" with scenarios {
  (sector, size) = each(("1", 93), ("31", 93), ("93", 93), ("92", 184), ("94", 94), ("1000", 1000))
  with_scene(recolored_wall, () => {
    expect_update("--budget 1MB --floor 30", [both_halves, "patch: 93 of 1000000 bytes"])
    (plain_build, plain_patch) = (contents_of("v2"), contents_of("v2.patch"))
    expect_update("--budget 1MB --floor 30 --pad {sector}", [
      both_halves,
      "patch: {size} of 1000000 bytes",
    ])

    expect contents_of("v2") == plain_build
    expect contents_of("v2.patch") == plain_patch + List.filled(size - 93, u8(0))
    expect run_command("update art --old mine -o v3 --patch p --budget 1MB --floor 30").stdout
      == "wall: 2 kept, 0 half, 0 fresh; exact\npatch: 73 of 1000000 bytes\n"
  })
}

test "a patch is padded even if it changes nothing, or borrows" with scenarios {
  with_scene(recolored_wall, () => {
    write_file("art/wall.ppm", grays(["AA"]))
    expect_update("--budget 1MB --floor 30 --pad 512", [
      "wall: 2 kept, 0 half, 0 fresh; exact",
      "patch: 512 of 1000000 bytes",
    ])

    write_file("moved/env/wall.ppm", grays(["AA"]))
    options = "--budget 1MB --floor 30 --borrow --pad 4KiB"
    expect run_command("update moved --old v1 -o v4 --patch p {options}").stdout.lines() == [
      "env/wall: from wall; 2 kept, 0 half, 0 fresh; exact",
      "wall: removed",
      "patch: 4096 of 1000000 bytes",
    ]

    expect_patch_gives_build("p", "v4")
  })
}

test "a floor is refused if its padding doesn't fit, with the budget that it needs" with scenarios {
  (sector, limit, needed) = each((1, 92, 93), (92, 183, 184), (512, 511, 512), (512, 0, 512))
  with_scene(recolored_wall, () => {
    expect_over_budget("--floor 30 --pad {sector}", limit, needed)
    expect_update("--budget {needed} --floor 30 --pad {sector}", [
      both_halves,
      "patch: {needed} of {needed} bytes",
    ])
  })
}

test "spare budget is spent only as far as its last full sector" with scenarios {
  with_scene(recolored_wall, () => {
    expect_update("--budget 99 --floor 0 --pad 45", [
      "wall: 1 kept, 1 half, 0 fresh; 17.4 dB, worst block 14.4 dB at 4,0",
      "patch: 90 of 99 bytes",
    ])

    expect_update("--budget 135 --floor 0 --pad 45", [both_halves, "patch: 135 of 135 bytes"])
  })
}
