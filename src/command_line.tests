import server/scenarios
import ./scenes {
  expect_success, recolored_wall, refusal, repainted_wall, run_unwritten, run_update, update_line,
  with_scene,
}

test "a budget or a floor that makes no sense is a usage error" with scenarios {
  with_scene(repainted_wall, () => {
    for size in ["-1", "lots", "1e30"] {
      expect run_update("--budget {size} --floor 30").exit_code == 2
    }

    for floor in ["-1", "nan", "high"] {
      expect run_update("--budget 99 --floor {floor}").exit_code == 2
    }
  })
}

// ## Sizes

test "a sector's size may be from 1 byte to 16MiB" with scenarios {
  with_scene(recolored_wall, () => {
    for size in ["0", "0KiB", "-1", "0.5", "lots", "16777217", "17MB", "1e30", "4K", "4KB"] {
      outcome = run_unwritten(update_line("--budget 1GB --floor 30 --pad {size}"))
      expect outcome.exit_code == 2 and outcome.stdout == "" and outcome.stderr.contains("--pad")
    }

    expect run_update("--budget 16MB --floor 30 --pad 16MiB").stderr
      .contains("needs 16777216 bytes")
  })
}

// Units, each with its size in bytes and whether it counts in thousands.
const units: List<(Text, Int, Bool)> = [
  ("", 1, false),
  ("B", 1, false),
  ("Ki", 1024, false),
  ("KiB", 1024, false),
  ("Mi", 1 << 20, false),
  ("MiB", 1 << 20, false),
  ("GiB", 1 << 30, false),
  ("K", 1000, true),
  ("kB", 1000, true),
  ("MB", 1_000_000, true),
  ("G", 1_000_000_000, true),
  ("TB", 1_000_000_000_000, true),
  ("PB", 1_000_000_000_000_000, true),
]

test "--pad takes a size in range unless its unit counts in thousands, and --budget takes any"
    with scenarios {
  ((unit, unit_bytes, is_in_thousands), places) = (each(units), each(0, 3, 6, 9, 12))
  size = "4000e-{places}{each(copy unit, unit.lower_ascii(), unit.upper_ascii())}"
  bytes = 4000 * unit_bytes / 10.pow(places)
  if bytes == 0 { return }

  with_scene(recolored_wall, () => {
    // A budget of 0 is refused with the size of one sector, or of enough for the least patch.
    outcome = run_update("--budget 0 --floor 0 --pad {size}")
    if is_in_thousands or bytes > 16 << 20 {
      expect outcome.exit_code == 2 and outcome.stderr.contains("--pad")
    } else {
      expect outcome.exit_code == 3 and outcome.stderr.contains("needs {73.round_up(bytes)} bytes")
    }

    budgeted = run_update("--budget {size} --floor 0")
    expect budgeted.stdout.ends_with("of {bytes} bytes\n")
      or budgeted.stderr.ends_with("the budget is {bytes}\n")
  })
}

test "a refusal of --pad suggests only sizes that it takes" with scenarios {
  with_scene(recolored_wall, () => {
    message = run_update("--budget 0 --floor 0 --pad {each("4K", "4M", "4m", "lots", "0")}").stderr
    sizes = message.words().filter(word => word[0].is_digit()).map(word => word.trim_suffix(","))
    expect message.contains("--pad") and not sizes.is_empty()
    for size in sizes {
      expect run_update("--budget 0 --floor 0 --pad {size}").exit_code == 3
    }
  })
}

// ## Options that are given twice

test "no command takes a value twice for any option, even the same value" with scenarios {
  full_line = "update art --old v1 -o out --patch p --budget 1MB --floor 3 --good-enough 9 --pad 1"
  (command, again, option) = each(
    ("encode art -o out", "-o out", "--out"),
    ("encode art -o out", "--out other", "--out"),
    ("apply v1 v2.patch --out out", "-oother", "--out"),
    ("decode v1 -o out", "--out=out", "--out"),
    (full_line, "--old v1", "--old"),
    (full_line, "--out other", "--out"),
    (full_line, "--patch p", "--patch"),
    (full_line, "--budget=1MB", "--budget"),
    (full_line, "--budget 12kB", "--budget"),
    (full_line, "--floor 3", "--floor"),
    (full_line, "--floor 30", "--floor"),
    (full_line, "--good-enough 45", "--good-enough"),
    (full_line, "--pad 1", "--pad"),
  )

  with_scene(repainted_wall, () => {
    expect run_update("--budget 1MB --floor 30").exit_code == 0
    expect run_unwritten("{command} {again}")
      == refusal("{option} was given twice (see --help)", exit_code: 2)
    expect_success(command)
  })
}

test "an option that takes no value may be given twice" with scenarios {
  with_scene(repainted_wall, () => {
    flags = "--borrow --allow-busy"
    expect run_update("--budget 1MB --floor 30 {flags} {flags}").exit_code == 0
    expect_success("decode v2 -o seen --replace --replace")
  })
}
