// The command line. README.md describes each command, and the exit codes.
import cli
import error
import io
import printf
import ./artwork
import ./build { Build }
import ./patch
import ./quality

// Encodes game textures so that updates are small.
type Command =
  | encode(art: cli.File, Output)  // encode a folder of pictures as a first build
  | apply(build: cli.File, patch: cli.File, Output)  // apply a patch to the old build
  | decode(build: cli.File, Output)  // write a build's textures to a folder, as pictures

data Output {
  out: cli.File,  // where to write the result
}

Command is cli.Cli
Output is cli.Cli { out as "-o --out" }

fn main() -> u8 {
  command = cli.read<Command>("texpatch") catch e { return cli.report(e) }
  run(command) catch e { return io.report(1, "texpatch: {e}") }
  0
}

fn run(command: Command) {
  match command {
    :encode(art, options) => encode(art, options.out)
    :apply(file, patch_file, options) => apply(file, patch_file, options.out)
    :decode(file, options) => artwork.save_decoded(load_build(file), options.out.path())
  }
}

fn encode(art: cli.File, out: cli.File) {
  check_apart(out, art)
  var release = Build.new(), report = List<Text>()
  artwork.each_picture(art.path(), (name, source) => {
    fits = source.encode()
    release.add(name, source.dimensions, fits.map(fresh => fresh.block))
    summary = quality.summarize(source.dimensions, position => fits[position].error)
    report.push("{name}: {summary.text()}")
  })

  save_build(release, out)
  print_lines(report)
}

// The output may be the old build itself, which is then replaced whole or not at all.
fn apply(file: cli.File, patch_file: cli.File, out: cli.File) {
  check_apart(out, patch_file)
  (previous, contents) = (load_build(file), io.read(patch_file.path()))
  next = patch.apply(previous, contents) catch refusal {
    match refusal {
      :wrong_build => fail error.other("{patch_file} wasn't made for the build in {file}")
      :damaged => fail error.other("{patch_file} is damaged, or isn't a patch")
    }
  }

  save_build(next, out)
}

// Refuses an output that is, or is inside, something else that the command uses.
fn check_apart(out: cli.File, other: cli.File) {
  if io.is_within(out.path(), other.path()) {
    fail error.other("writing {out} would change {other}")
  }
}

fn load_build(file: cli.File) -> Build {
  contents = io.read(file.path())
  build.read(contents) catch _ { fail error.other("{file} is damaged, or isn't a build") }
}

fn save_build(release: Build, out: cli.File) {
  io.save_with(out.path(), fill: add => release.write(add))
}

fn print_lines(lines: [Text]) {
  for line in lines { Console.print(printf.replace_control_chars(line)) }
}
