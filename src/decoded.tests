import sim
import system
import server/scenarios {
  CommandResult, check_all_or_nothing, read_file_bytes, run_command, write_file,
}
import ./block { Block }
import ./picture { Dimensions }
import ./scenes {
  Setup, contents_of, dot, expect_success, first_artwork, make_link, refusal, run_unwritten,
  with_scene,
}

test "a texture's name can't lead out of the folder" with scenarios {
  with_scene(first_artwork, () => {
    var hostile = Build.new()
    hostile.add("../art/wall", Dimensions { width: 1, height: 1 }, [
      Block { colors: 0, indexes: 0 },
    ])
    write_file("v1", hostile.bytes())
    expect run_command("decode v1 -o seen").exit_code == 1
    expect read_file_bytes("art/wall.pam") is none
  })
}

test "a picture isn't saved over the build that it's decoded from" with scenarios {
  with_scene(first_artwork, () => {
    expect_success("encode art -o empty/wall.pam")
    expect run_command("decode empty/wall.pam -o empty{each("", " --replace")}")
      == refusal("writing empty would change empty/wall.pam")
    expect contents_of("empty/wall.pam").starts_with("TXB1")
    expect read_file_bytes("empty/ui/dot.pam") is none
  })
}

// ## A folder that has files

fn one_pixel(samples: Str) -> Text {
  "P7\nWIDTH 1\nHEIGHT 1\nDEPTH 4\nMAXVAL 255\nTUPLTYPE RGB_ALPHA\nENDHDR\n{samples}"
}

const original = "P7\nWIDTH 4\nHEIGHT 4\nDEPTH 3\nMAXVAL 255\nTUPLTYPE RGB\nENDHDR\n"
  + "M^CUDZLGO^`OSBfPW_aPZSCLhMY]Y^ZAbPA\\MXMSO[AEHENE"

const originals_report = "a: exact\nb: exact\nt: 32.3 dB, worst block 32.3 dB at 0,0\n"

const original_art: List<(Text, Text)> = [
  ("a.ppm", "P6 1 1 255\nABC"),
  ("b.pam", one_pixel("ABCD")),
  ("t.pam", original),
]

// v1 has b exactly, and a lossy copy of t.
const originals = Setup { old_art: original_art, art: original_art, report: originals_report }

fn in_the_way(file: Str) -> CommandResult {
  refusal("\"{file}\" already holds something else. Pass --replace to replace it")
}

test "decoding into the artwork leaves the originals alone" with scenarios {
  with_scene(originals, () => {
    expect run_unwritten("decode v1 -o art") == in_the_way("art/t.pam")
    expect run_command("encode art -o v2") == CommandResult { stdout: originals_report }
  })
}

test "a file that already holds the right picture is no obstacle" with scenarios {
  with_scene(originals, () => {
    write_file("seen/b.pam", one_pixel("ABCD"))
    expect run_command("decode v1 -o seen") == CommandResult {}
    expect run_command("decode v1 -o seen") == CommandResult {}
  })
}

test "--replace replaces files that hold something else" with scenarios {
  with_scene(originals, () => {
    write_file("other/b.pam", one_pixel("ABCE"))
    write_file("other/t.pam", original)
    expect run_command("decode v1 -o other --replace") == CommandResult {}

    outcome = run_command("update other --old v1 -o v2 --patch p --budget 73 --floor 60")
    kept = ["a", "b", "t"].map(name => "{name}: 1 kept, 0 half, 0 fresh; exact\n").join("")
    expect outcome == CommandResult { stdout: "{kept}patch: 73 of 73 bytes\n" }
  })
}

// What's in a picture's place before a decode.
type Occupant = nothing | same | last_byte_differs | header_differs | shorter | longer | empty

fn Occupant.contents(self, right: [u8]) -> List<u8>? {
  match self {
    :nothing => none
    :same => copy right
    :last_byte_differs => concat([right[..right.size - 1], "?"])
    :header_differs => concat(["Q", right[1..]])
    :shorter => copy right[..right.size - 1]
    :longer => concat([right, "\n"])
    :empty => List<u8>()
  }
}

// These are in order, although their pictures' names aren't.
const texture_names: List<Text> = ["a", "a-b", "a/c"]

const pixels = List.filled_by(3, i => ("{texture_names[i]}.pam", one_pixel("rgb{i}")))

// v1 has those textures, and they decode to just the files in `art`.
const three_pixels = Setup { old_art: pixels, art: pixels }

test "whatever is in the pictures' places, decode writes them all or changes nothing"
    with scenarios {
  occupants = [each(Occupant.all), each(Occupant.all), each(Occupant.all)]
  with_scene(three_pixels, () => {
    right = texture_names.map(name => contents_of("art/{name}.pam"))
    had = List.filled_by(right.size, i => occupants[i].contents(right[i]))
    for i, name in texture_names {
      if had[i] is some(contents) { write_file("seen/{name}.pam", contents) }
    }

    outcome = run_command("decode v1 -o seen")
    if occupants.find_where(occupant => occupant is not :nothing | :same) is some(first) {
      expect outcome == in_the_way("seen/{texture_names[first]}.pam")
      expect texture_names.map(name => read_file_bytes("seen/{name}.pam")) == had
      expect_success("decode v1 -o seen --replace")
    } else {
      expect outcome == CommandResult {}
    }

    expect texture_names.map(name => contents_of("seen/{name}.pam")) == right
  })
}

test "a file that's saved while decode runs is left alone" with scenarios {
  (operation, contents) = (each(1..=80), one_pixel(each("rgb1", "mine")))
  with_scene(three_pixels, () => {
    (outcome, was_free) = sim.pause_at_file_operation(
      operation,
      1m,
      () => run_command("decode v1 -o seen"),
      _ => {
        is_free = read_file_bytes("seen/a-b.pam") is none
        write_file("seen/a-b.pam", contents)
        is_free
      },
    )

    if operation == 80 { expect was_free is none }  // So no operation was left out.
    if was_free is not none { expect contents_of("seen/a-b.pam") == contents.bytes }
    is_blocked = was_free == true and contents.bytes != contents_of("art/a-b.pam")
    expect outcome == if is_blocked { in_the_way("seen/a-b.pam") } else { CommandResult {} }
  })
}

test "a link in the output folder isn't followed" with scenarios {
  option = each("", " --replace")
  (link, target) = each(
    ("a.pam", "../art/a-b.pam"),
    ("a.pam", "../art/a.pam"),
    ("a.pam", "../art/new.pam"),
    ("a", "../art"),
  )

  with_scene(three_pixels, () => {
    write_file("seen/.keep", "")
    make_link("seen/{link}", system.any_path(target))
    expect run_command("decode v1 -o seen{option}")
      == refusal("\"seen/{link}\": it's a symbolic link, which isn't followed")
    expect contents_of("art/a-b.pam") == one_pixel("rgb1").bytes
    expect read_file_bytes("art/new.pam") is none and read_file_bytes("art/c.pam") is none
  })
}

test "a decode that's interrupted can be run again, and its pictures then last" with scenarios {
  set_time_limit(120s)
  with_scene(three_pixels, () => {
    // The pictures are saved one at a time, so just one is left to save.
    missing = each(texture_names)
    for name in texture_names {
      if name != missing { write_file("seen/{name}.pam", contents_of("art/{name}.pam")) }
    }

    check_all_or_nothing("decode v1 -o seen")
  })
}

test "two decodes into one folder act as if one ran after the other" with scenarios {
  with_scene(three_pixels, () => {
    scenarios.check_concurrent("decode v1 -o seen", "decode v1 -o seen", busy: ["busy"])
  })
}

// ## Textures whose pictures collide

fn expect_collision(outcome: CommandResult, outer: Str, inner: Str) {
  message = "can't decode {outer} and {inner}: one's picture would be the other's folder"
  expect CommandResult { ..outcome, stderr: outcome.stderr.replace("\"", "") } == refusal(message)
}

// These are in order. Some collide, and others only come close, or come between two that do.
const close_names: List<Text> = [
  "a", "a.pam", "a.pam-x/b", "a.pam.pam/b", "a.pam/b", "a.pam/b.pam/c/d", "a.pamx/b", "a/b",
]

test "any textures are all decoded, unless one's picture is above another's" with scenarios {
  (chosen, option) = (each(1..1 << close_names.size), each("", " --replace"))
  var names = List<Text>()
  for i, name in close_names {
    if ((chosen >> i) & 1) == 1 { names.push(name) }
  }

  old_art = names.map(name => ("{name}.ppm", "{dot}"))
  with_scene(Setup { old_art, report: names.map(name => "{name}: exact\n").join("") }, () => {
    outcome = run_command("decode v1 -o seen{option}")
    written = names.count(name => read_file_bytes("seen/{name}.pam") is not none)
    for outer in names {
      inner = names.first_where(name => name.starts_with("{outer}.pam/")) else continue
      expect written == 0
      expect_collision(outcome, outer, inner)
      return
    }

    expect outcome == CommandResult {} and written == names.size
  })
}
