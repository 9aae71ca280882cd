// Tests of `update --borrow`.
import server/scenarios { write_file }
import ./scenes {
  Setup, expect_over_budget, expect_success, expect_update, grays, moved, relit, run_update,
  speckled, with_scene,
}

// v1 has four textures, and the artwork still has those that are named.
fn lenders(unchanged: [Str]) -> Setup {
  old_art: List<(Text, Text)> = [
    ("a.ppm", grays(["AA"])),
    ("b.ppm", grays(["zz"])),
    ("c.ppm", grays(["zz"])),
    ("t.ppm", grays(["0", "p"])),
  ]

  art = old_art.filter(((file, _)) => unchanged.has(file.trim_suffix(".ppm")))
  Setup { old_art, art, report: "a: exact\nb: exact\nc: exact\nt: exact\n" }
}

test "a texture that was moved borrows, but only with --borrow" with scenarios {
  with_scene(lenders(["a", "t"]), () => {
    write_file("art/env/x.ppm", grays(["zz"]))
    expect_update("--budget 92 --floor 40 --borrow", [
      "a: 2 kept, 0 half, 0 fresh; exact",
      "env/x: from b; 2 kept, 0 half, 0 fresh; exact",
      "t: 2 kept, 0 half, 0 fresh; exact",
      "b: removed",
      "c: removed",
      "patch: 92 of 92 bytes",
    ])

    expect_over_budget("--floor 40 --borrow", budget: 91, needed: 92)
    expect_update("--budget 1000 --floor 40", [
      "a: 2 kept, 0 half, 0 fresh; exact",
      "env/x: new; exact",
      "t: 2 kept, 0 half, 0 fresh; exact",
      "b: removed",
      "c: removed",
      "patch: 122 of 1000 bytes",
    ])
  })
}

test "a copy borrows from its lender as it was, even if that changes too" with scenarios {
  with_scene(lenders(["b", "c", "t"]), () => {
    write_file("art/a.ppm", grays(["mm"]))
    write_file("art/a2.ppm", grays(["AA"]))
    write_file("art/d.ppm", grays(["zk"]))
    expect_update("--budget 1000 --floor 40 --borrow", [
      "a: 0 kept, 2 half, 0 fresh; exact",
      "a2: from a; 2 kept, 0 half, 0 fresh; exact",
      "b: 2 kept, 0 half, 0 fresh; exact",
      "c: 2 kept, 0 half, 0 fresh; exact",
      "d: from b; 1 kept, 1 half, 0 fresh; exact",
      "t: 2 kept, 0 half, 0 fresh; exact",
      "patch: 134 of 1000 bytes",
    ])
  })
}

test "a texture that was resized borrows the blocks at the same x and y" with scenarios {
  with_scene(lenders(["b"]), () => {
    write_file("art/a.ppm", "P6 5 3 255\n{"A".repeat(45)}")
    write_file("art/c.ppm", grays(["z"]))
    write_file("art/t.ppm", grays(["0K", "pW"]))
    expect_update("--budget 144 --floor 40 --borrow", [
      "a: from a; 2 kept, 0 half, 0 fresh; exact",
      "b: 2 kept, 0 half, 0 fresh; exact",
      "c: from c; 1 kept, 0 half, 0 fresh; exact",
      "t: from t; 2 kept, 0 half, 2 fresh; exact",
      "patch: 144 of 144 bytes",
    ])
  })
}

const checkered = "P6 8 4 255\n000ppp000pppppp000ppp000ppp000ppp000000ppp000ppp"
  + "000000pppppppppppp000000pppppp000000000000pppppp"

test "a texture is new if it's unlike its lender, or has none" with scenarios {
  with_scene(lenders(["a", "b", "c", "t"]), () => {
    write_file("art/n.ppm", checkered)
    write_file("art/s.ppm", "P6 2 2 255\nAAAAAAAAAAAA")
    expect_update("--budget 145 --floor 40 --borrow", [
      "a: 2 kept, 0 half, 0 fresh; exact",
      "b: 2 kept, 0 half, 0 fresh; exact",
      "c: 2 kept, 0 half, 0 fresh; exact",
      "n: new; exact",
      "s: new; exact",
      "t: 2 kept, 0 half, 0 fresh; exact",
      "patch: 145 of 145 bytes",
    ])
  })
}

// Sets 4x4 pictures side by side.
fn joined(pictures: [Str]) -> Text {
  var file = "P6 {4 * pictures.size} 4 255\n"
  for y in 0..4 {
    for one in pictures { file.add(one.last_bytes(48)[12 * y..12 * (y + 1)]) }
  }

  file
}

const striped = "P6 4 4 255\n{"000ppp".repeat(8)}"

// Borrowing three blocks saves 46 bytes, which is the price of two fresh ones and a half.
test "a texture is sent whole if borrowing would cost just as much" with scenarios {
  with_scene(moved(grays(["AAA"]), joined([striped, striped, grays(["k"])])), () => {
    whole = ["b: new; exact", "a: removed", "patch: 130 of 130 bytes"]
    expect_over_budget("--floor 40 --borrow", budget: 129, needed: 130)
    expect_update("--budget 130 --floor 40 --borrow", whole)

    // With no floor to pay for, it's the spare budget that makes it whole.
    expect_over_budget("--floor 0 --borrow", budget: 83, needed: 84)
    expect run_update("--budget 129 --floor 0 --borrow").stdout.starts_with("b: from a; ")
    expect_update("--budget 130 --floor 0 --borrow", whole)
  })
}

test "a texture that's sent whole reaches a floor that only its lender's half does" with scenarios {
  flat = grays(["A"])
  with_scene(moved(joined([speckled, flat, flat]), joined([relit, striped, striped])), () => {
    expect run_update("--budget 130 --floor 31.8").exit_code == 4
    expect_update("--budget 130 --floor {each("31.8", "0")} --borrow", [
      "b: new; 36.6 dB, worst block 31.8 dB at 0,0",
      "a: removed",
      "patch: 130 of 130 bytes",
    ])
  })
}

// The last block is one level off, which is good enough to keep, but the others cost all it saves.
test "a texture that's sent whole has no block that's worse than a fresh one" with scenarios {
  with_scene(moved(grays(["AAAAAAAA"]), joined(List.filled(7, striped) + [grays(["B"])])), () => {
    expect_update("--budget 210 --floor {each("40", "0")} --borrow", [
      "b: new; exact",
      "a: removed",
      "patch: 210 of 210 bytes",
    ])
  })
}

test "a borrowed block answers for pixels that used to lie past an edge" with scenarios {
  with_scene(lenders([]), () => {
    write_file("old/a.ppm", "P6 5 4 255\n{"A".repeat(60)}")
    expect_success("encode old -o v1")
    write_file("art/a.ppm", "P6 8 4 255\n{"AAAAAAAAAAAAAAAzzzzzzzzz".repeat(4)}")
    expect_over_budget("--floor 40 --borrow", budget: 85, needed: 102)
    expect run_update("--budget 102 --floor 40 --borrow").stdout
      .starts_with("a: from a; 1 kept, 0 half, 1 fresh; exact\n")
  })
}
