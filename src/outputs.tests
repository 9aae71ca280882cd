import sim
import system
import server/scenarios {
  CommandResult, check_all_or_nothing, main_host, read_file_bytes, run_command, write_file,
}
import ./scenes {
  all_files, contents_of, expect_patch_gives_build, expect_success, first_artwork, make_link,
  refusal, repainted_wall, run_unwritten, run_update, speckled, update_line, with_scene,
}

// ## Outputs that clash

test "no command writes over its inputs, or one output over the other" with scenarios {
  with_scene(repainted_wall, () => {
    expect run_unwritten("encode art -o art/wall.ppm")
      == refusal("writing art/wall.ppm would change art")

    start = "update art --old v1 --budget 1kB --floor 30"
    expect run_unwritten("{start} -o v1 --patch p") == refusal("writing v1 would change v1")
    expect run_unwritten("{start} -o v2 --patch ./v1") == refusal("writing ./v1 would change v1")
    expect run_unwritten("{start} -o v2 --patch ./v2") == refusal("writing v2 would change ./v2")
  })
}

test "an output is judged by where its link leads, even if nothing is there yet" with scenarios {
  with_scene(repainted_wall, () => {
    make_link("v2", "v2.patch")
    expect run_unwritten(update_line("--budget 1kB --floor 30"))
      == refusal("writing v2 would change v2.patch")

    make_link("latest", "art/sky.ppm")
    expect run_command("encode art -o latest") == refusal("writing latest would change art")
  })
}

test "a patch is saved through a link that leads to nothing yet" with scenarios {
  with_scene(repainted_wall, () => {
    make_link("v2.patch", "elsewhere")
    expect run_update("--budget 1kB --floor 30").exit_code == 0
    expect contents_of("elsewhere").size == 93
  })
}

test "a patch isn't saved over its build on a disk that ignores case" with scenarios {
  with_scene(repainted_wall, () => {
    main_host().edit_disk(disk => { disk.ignores_case = true })
    expect run_command("update art --old v1 -o v2 --patch V2 --budget 1kB --floor 30")
      == refusal("writing V2 would change v2")
    expect contents_of("v2").starts_with("TXB1")
  })
}

// Ways to name an output, each with the place that it leads to.
const output_names: List<(Text, Text)> = [
  ("a", "a"),
  ("A", "A"),
  ("link_to_a", "a"),
  ("link_to_link", "a"),
  ("empty/b", "empty/b"),
  ("link_to_empty/b", "empty/b"),
  ("V1", "input"),
  ("link_to_v1", "input"),
  ("link_into_art", "input"),
]

test "however its outputs are named, an update saves both unless they clash, and keeps its inputs"
    with scenarios {
  ((out, out_place), (patch_file, patch_place)) = (each(output_names), each(output_names))
  with_scene(repainted_wall, () => {
    main_host().edit_disk(disk => { disk.ignores_case = true })
    make_link("link_to_a", "a")
    make_link("link_to_link", "link_to_a")
    make_link("link_to_empty", "empty")
    make_link("link_to_v1", "v1")
    make_link("link_into_art", "art/new")
    previous = contents_of("v1")

    outcome =
      run_command("update art --old v1 -o {out} --patch {patch_file} --budget 99 --floor 30")
    expect contents_of("v1") == previous and read_file_bytes("art/new") is none
    if out_place.equals_no_case_ascii(patch_place)
        or out_place == "input"
        or patch_place == "input" {
      expect outcome.exit_code == 1
    } else {
      expect outcome.exit_code == 0
      expect_patch_gives_build("{patch_file}", out_place)
    }
  })
}

test "an output that's linked to an input while the update runs is still refused" with scenarios {
  operation = each(1..=80)
  with_scene(repainted_wall, () => {
    previous = contents_of("v1")
    (outcome, _) = sim.pause_at_file_operation(
      operation,
      1m,
      () => run_update("--budget 1kB --floor 30"),
      _ => {
        if read_file_bytes("v2") is none { make_link("v2", "v1") }
        write_file("art/late.txt", "")
      },
    )

    // The warning shows that the link came after the first check, and before the artwork was
    // listed.
    if outcome.stderr.contains("late.txt") {
      expect outcome.exit_code == 1 and outcome.stderr.ends_with("writing v2 would change v1\n")
      expect contents_of("v1") == previous
    }
  })
}

// ## Outputs that can't be saved

// Leaves v2 and v2.patch, and changes the wall again.
fn make_earlier_update() {
  expect run_update("--budget 1MB --floor 30").exit_code == 0
  write_file("art/wall.ppm", "P6 8 1 255\n{"0".repeat(24)}")
}

test "a mistyped output leaves the other one as it was" with scenarios {
  (outputs, mistyped) =
    each(("-o nodir/v3 --patch v2.patch", "nodir/v3"), ("-o v2 --patch nodir/p", "nodir/p"))
  with_scene(repainted_wall, () => {
    make_earlier_update()
    expect run_unwritten("update art --old v1 {outputs} --budget 1MB --floor 30")
      == refusal("\"{mistyped}\": no such file or folder")
    expect run_command("apply v2 v2.patch -o mine") == CommandResult {}
  })
}

// test/run.sh tries pipes, since the fake disk takes any pipe's real path to be the working folder.
const unsavable: List<Text> = [
  "nodir/x", "nodir/", "v1/x", "link_to_nodir", "read_only/x", "read_only/file", "closed/x",
  "read_only_file", "link_to_file", "empty", "link_to_empty", "/dev/disk", "/dev/null",
]

fn make_unsavable_places() {
  for file in ["read_only/file", "read_only_file", "closed/file", "/dev/disk"] {
    write_file(file, "earlier")
  }

  make_link("link_to_nodir", "nodir/x")
  make_link("link_to_empty", "empty")
  make_link("link_to_file", "read_only_file")
  main_host().edit_disk(disk => {
    with Fs, Disk, FileInfo, FileControl = edit disk {
      file_details.chmod("read_only", 0o555)
      file_details.chmod("read_only_file", 0o444)
      file_details.chmod("closed", 0)
    }
  })
}

test "whichever output can't be saved, an update names it, and changes and creates nothing"
    with scenarios {
  place = each(unsavable)
  outputs = each(
    "-o {place} --patch v2.patch",
    "-o {place} --patch new",
    "-o v2 --patch {place}",
    "-o new --patch {place}",
  )

  with_scene(repainted_wall, () => {
    make_earlier_update()
    write_file("art/busy.ppm", speckled)
    make_unsavable_places()
    start = "update art --old v1 {outputs}"
    outcome = run_unwritten("{start} --budget 1MB --floor 30")
    expect outcome.exit_code == 1 and outcome.stdout == "" and outcome.stderr.contains(place)

    // A floor that can't be met is reported first.
    expect run_unwritten("{start} --budget 1 --floor 30").exit_code == 3
    expect run_unwritten("{start} --budget 1MB --floor 40").exit_code == 4
  })
}

// ## Kills, power cuts and failing disks

test "whatever fails, a build is saved completely or not at all" with scenarios {
  with_scene(first_artwork, () => check_all_or_nothing("encode art -o v1"))
}

test "an update that's interrupted leaves a complete patch or none, and can be run again"
    with scenarios {
  with_scene(repainted_wall, () => {
    check_all_or_nothing(
      update_line("--budget 1kB --floor 30"),
      reads: ["apply v1 v2.patch -o mine"],
      ignored_files: ["mine"],
    )
  })
}

test "an earlier run's patch is never left beside a later run's build" with scenarios {
  with_scene(repainted_wall, () => {
    expect run_update("--budget 83 --floor 30").exit_code == 0
    simulate(() => { _ = run_update("--budget 93 --floor 30") })
    if contents_of("v2.patch").is_empty() { return }

    expect_patch_gives_build()
  })
}

// ## Updates at the same time

fn update_to(out: Str, patch_file: Str, budget: Int) -> Text {
  "update art --old v1 -o {out} --patch {patch_file} --budget {budget} --floor 0"
}

// What's at the outputs before the updates start.
type Leftovers = nothing | build_alone | empty_patch | other_pair | same_pair

fn Leftovers.write(self) {
  if self is :nothing { return }
  expect_success(update_to("v2", "p", if self is :same_pair { 83 } else { 73 }))
  if self is :build_alone { scenarios.remove_file("p") }
  if self is :empty_patch { write_file("p", "") }
}

test "two updates act as if one ran after the other, whatever was there and however it's named"
    with scenarios {
  set_time_limit(120s)
  leftovers = each(Leftovers.all)
  (out, patch_file) = each(("v2", "p"), ("empty/v2", "empty/p"), ("v3", "p3"))
  with_scene(repainted_wall, () => {
    make_link("empty/v2", system.any_path("../v2"))
    make_link("empty/p", system.any_path("../p"))
    leftovers.write()
    scenarios.check_concurrent(update_to("v2", "p", 83), update_to(out, patch_file, 93))
  })
}

test "three updates at once all succeed, and leave just a build and its patch" with scenarios {
  set_time_limit(120s)
  leftovers = each(Leftovers.all)
  with_scene(repainted_wall, () => {
    names = Set.of(all_files().keys() + ["v2", "p"])
    leftovers.write()
    sim.set_max_delay(4s)
    exit_codes = simulate(only: [:slow], () => {
      runs = [73, 83, 93].map(budget => scenarios.start_command(update_to("v2", "p", budget)))
      runs.map(started => started.wait_for_exit(10m))
    })

    expect exit_codes.all(code => code == 0) and Set.of(all_files().keys()) == names
    expect_patch_gives_build("p")
  })
}

test "an update that's killed doesn't hold up one that's waiting, or the next" with scenarios {
  set_time_limit(120s)
  (leftovers, operation) = (each(Leftovers.nothing, Leftovers.other_pair), each(1..=200))
  with_scene(repainted_wall, () => {
    leftovers.write()
    (_, was_killed) = sim.pause_at_file_operation(
      operation,
      1m,
      () => run_command(update_to("v2", "p", 83)),
      caller => {
        next = scenarios.start_command(update_to("v2", "p", 93))
        _ = next.wait_for_exit(1s)
        sim.kill(caller)
        next
      },
    )

    if operation == 200 { expect was_killed is none }  // So no operation was left out.
    if was_killed is some(next) { expect next.wait_for_exit(1s) == 0 }
  })
}
