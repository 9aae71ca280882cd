import server/scenarios { CommandResult, run_command, write_file }
import ./scenes {
  Setup, both_halves, contents_of, expect_success, first_artwork, make_link, moved, recolored_wall,
  refusal, repainted_wall, run_unwritten, run_update, speckled, stripes, update_line, with_scene,
}

test "artwork that's missing, empty or damaged is refused, and nothing is written" with scenarios {
  with_scene(first_artwork, () => {
    expect run_unwritten("encode nowhere -o v1") == refusal("\"nowhere\": no such file or folder")
    expect run_unwritten("encode empty -o v1") == refusal("\"empty\" has no .ppm or .pam files")

    write_file("art/bad.ppm", "P6 1 1 255\n")
    expect run_unwritten("encode art -o v1")
      == refusal("\"art/bad.ppm\": its size doesn't match its header")

    // The names are checked before any picture is read.
    write_file("art/wall.PAM", stripes)
    expect run_unwritten("encode art -o v1")
      == refusal("\"wall.PAM\" and wall.ppm would be the same texture")
  })
}

test "a .ppm and a .pam with one name are refused" with scenarios {
  with_scene(Setup {}, () => {
    write_file("art/a.ppm", "P6 1 1 255\nAAA")
    write_file("art/a.pam", "P7\nWIDTH 1\nHEIGHT 1\nDEPTH 3\nMAXVAL 255\nTUPLTYPE RGB\nENDHDR\nAAA")
    expect run_command("encode art -o v1")
      == refusal("\"a.pam\" and a.ppm would be the same texture")
  })
}

// ## Skipped files

test "a file that isn't a picture is skipped with a warning, unless it's hidden" with scenarios {
  with_scene(first_artwork, () => {
    write_file("art/sky.png", "")
    write_file("art/._wall.ppm", "")
    outcome = run_command("encode art -o v1")
    expect outcome.exit_code == 0
    expect outcome.stderr == "texpatch: skipped art/sky.png, which isn't a .ppm or .pam file\n"
  })
}

test "a skipped file beside its texture's picture only gets a warning" with scenarios {
  with_scene(recolored_wall, () => {
    write_file("art/wall.psd", "layers")
    expect run_update("--budget 1MB --floor 30") == CommandResult {
      stdout: "{both_halves}\npatch: 93 of 1000000 bytes\n",
      stderr: "texpatch: skipped art/wall.psd, which isn't a .ppm or .pam file\n",
    }
  })
}

fn format_refusal(file: Str) -> Text {
  "texpatch: skipping art/{file} would remove its texture. "
    + "Convert the file, or take it out if the removal is meant\n"
}

test "a skipped file is named before a floor is refused, and even if its texture would lend"
    with scenarios {
  options = each("--budget 1 --floor 30", "--budget 1MB --floor 40", "--budget 1MB --floor 0")
  with_scene(moved(speckled, speckled), () => {
    write_file("art/a.png", "")
    outcome = run_unwritten(update_line("{options}{each("", " --borrow")}"))
    expect (outcome.exit_code, outcome.stdout) == (1, "")
    expect outcome.stderr.ends_with(format_refusal("a.png"))
  })
}

// Files that aren't pictures, in the order of their paths, each with the old texture that it's
// named for. The others only come close, or are hidden.
const skipped_files: List<(Text, Text?)> = [
  (".a.png", none),
  ("A.png", none),
  ("a-b.tga", "a-b"),
  ("a.b/c", "a.b/c"),
  ("a.b/d", none),
  ("a.png", "a"),
  ("a.ppm.bak", none),
  ("a/c.d.png", "a/c.d"),
  ("a/c.e", none),
  ("b/a.png", none),
]

const old_names: List<Text> = ["a", "a-b", "a.b/c", "a/c.d"]

test "an update is refused exactly if a texture that it would remove has a skipped file" (
  has_picture: [Bool; 4],
  has_file: [Bool; 10],
  borrows: Bool,
) with scenarios {
  with_scene(Setup {}, () => {
    var removed = Set<Text>()
    write_file("art/.keep", "")
    for i, name in old_names {
      write_file("old/{name}.ppm", stripes)
      if has_picture[i] { write_file("art/{name}.PPM", stripes) } else { removed.add(name) }
    }

    expect_success("encode old -o v1")
    options = "--budget 1MB --floor 30{if borrows { " --borrow" } else { "" }}"
    without_files = (run_update(options), run_command("encode art -o v3"))
    var first: Text? = none
    for i, (file, texture) in skipped_files {
      if not has_file[i] { continue }
      write_file("art/{file}", "layers")
      if first is none and texture is some(name) and removed.has(name) { first = file }
    }

    write_file("v2", "earlier")
    if first is some(file) {
      outcome = run_unwritten(update_line(options))
      expect (outcome.exit_code, outcome.stdout) == (1, "")
      expect outcome.stderr.ends_with(format_refusal(file))
    } else {
      outcome = run_update(options)
      expect (outcome.exit_code, outcome.stdout)
        == (without_files.0.exit_code, without_files.0.stdout)
    }

    encoded = run_command("encode art -o v3")
    expect (encoded.exit_code, encoded.stdout)
      == (without_files.1.exit_code, without_files.1.stdout)
  })
}

// ## Links

fn link_refusal(link: Str) -> CommandResult {
  refusal("\"{link}\" is a link, and artwork can't have links in it")
}

test "an update refuses a linked folder, whose textures it would remove" with scenarios {
  with_scene(Setup { ..first_artwork, old_art: [("env/wall.ppm", stripes)] }, () => {
    make_link("art/env", system.any_path(each("../old/env", "../nothing")))
    expect run_unwritten(update_line("--budget 1kB --floor 30")) == link_refusal("art/env")
  })
}

test "any link in the artwork is refused, unless it's hidden" with scenarios {
  (folder, is_in_hidden) = each(("art", false), ("art/ui/a.b", false), ("art/ui/.old/a", true))
  name = each("env", "sky.ppm", "sky.png", ".env")
  target = each("/here/empty", "/here/art", "/here/art/wall.ppm", "/here/nothing", name)
  command = each("encode art -o v2", "update art --old v1 -o v2 --patch p --budget 99 --floor 30")
  with_scene(repainted_wall, () => {
    write_file("{folder}/.keep", "")
    without_link = run_command(command)
    write_file("v2", "earlier")
    write_file("p", "earlier")

    make_link(system.any_path("{folder}/{name}"), system.any_path(target))
    if is_in_hidden or name == ".env" {
      expect run_command(command) == without_link and without_link.exit_code == 0
    } else {
      expect run_unwritten(command) == link_refusal("{folder}/{name}")
    }
  })
}

test "the artwork folder itself may be a link" with scenarios {
  with_scene(repainted_wall, () => {
    make_link("linked", "art")
    expect_success("encode linked -o v2")
    expect_success("update linked --old v1 -o v3 --patch p --budget 1kB --floor 40")
    expect contents_of("v3").size == contents_of("v1").size
  })
}
