// Runs the four commands. README.md describes each command, and the exit codes.
import cli
import error
import file_details
import io
import printf
import system
import ./artwork
import ./budget { OverBudget }
import ./build { Build }
import ./candidates { Standard }
import ./command_line { Command, DecodeOptions, UpdateOptions }
import ./decoded
import ./outcome { OutOfReach }
import ./patch
import ./quality { Level }
import ./report
import ./survey { Survey }
import ./update { Release }

// The inputs are sound, but no release meets the floor.
data NoRelease { exit_code: u8, message: Text }

fn main() -> u8 {
  command = cli.read<Command>("texpatch", reject_repeats: true) catch e { return cli.report(e) }
  run(command) catch e {
    if e is NoRelease(refusal) {
      return io.report(refusal.exit_code, "texpatch: {system.unquoted_line(refusal.message)}")
    }

    return io.report(1, "texpatch: {e}")
  }

  0
}

fn run(command: Command) {
  match command {
    :encode(art, options) => encode(art, options.out)
    :update(art, options) => make_update(art, options)
    :apply(file, patch_file, options) => apply(file, patch_file, options.out)
    :decode(file, options) => decode(file, options)
  }
}

fn encode(art: cli.File, out: cli.File) {
  // No build is made from artwork that has a link in it.
  claim before save_build(_, _) { artwork.found_no_link() }
  claim before save_build(_, place) { place.path() == out.path() }
  claim never uses files except [files.read, save_build]

  check_apart(out, art)
  var release = Build.new(), lines = List<Text>()
  artwork.list(art.path()).each_picture((name, picture) => {
    fits = picture.encode()
    release.add(name, picture.dimensions, fits.map(fresh => fresh.block))
    summary = quality.summarize(picture.dimensions, position => fits[position].error)
    lines.push("{name}: {summary.text()}")
  })

  save_build(release, out)
  print_lines(lines)
}

fn make_update(art: cli.File, options: UpdateOptions) {
  // Nothing is written unless there's a release that has passed its checks.
  claim before save_build(saved, place) {
    last update.release returned made and place.path() == options.out.path() and saved == made.build
  }

  claim before io.save(path, saved, _) {
    last update.release returned made
      and path == options.patch.path()
      and (saved == made.patch or saved.is_empty())
  }

  // An update that succeeds has saved that release's complete patch, where it was asked to.
  claim if succeeds {
    last update.release returned made
      and last io.save(path, saved, _) returned _
      and path == options.patch.path()
      and saved == made.patch
  }

  claim never uses files except [files.read, save_build, io.save, check_replaceable, lock_folder_of]

  // Neither output is touched until a trial save of each has passed, and it's this update's turn.
  claim before save_build(_, _) { is_ready_to_save(options) }
  claim before io.save(_, _, _) { is_ready_to_save(options) }

  // No release is made from artwork that has a link in it.
  claim before update.release(_, _, _) { artwork.found_no_link() }

  // Any file with an old texture's name, whatever its format, keeps that texture in the release.
  claim before artwork.Listing.each_picture(listing, _) {
    last load_build(file) returned previous
      and file.path() == options.previous.path()
      and listing.keeps_old_textures(previous)
  }

  // The release is made on the terms that were asked for.
  claim before update.release(asked, limit, sector_size) {
    limit == options.budget.bytes
      and sector_size == options.pad.bytes
      and asked.standard.floor == Level(options.floor)
      and asked.standard.allows_busy == options.allow_busy
      and (asked.finder is not none) == options.borrow
  }

  // A clash is reported at once, but an output that can't be looked up waits for the second check.
  check_outputs_apart(art, options) catch io.Error(_) {}

  (previous, max_bytes) = (load_build(options.previous), options.budget.bytes)
  standard = Standard(options.floor, options.good_enough, options.allow_busy)
  var survey = Survey(previous, standard, options.borrow)
  listing = artwork.list(art.path())
  listing.check_old_textures(previous)
  listing.each_picture((name, picture) => survey.add(name, picture))
  release = update.release(survey, max_bytes, options.pad.bytes) catch e {
    fail match e {
      OverBudget(over) => NoRelease {
        exit_code: 3,
        message: report.over_budget(over.needed, max_bytes),
      }
      OutOfReach(busy) => NoRelease { exit_code: 4, message: report.out_of_reach(busy) }
    }
  }

  check_outputs_apart(art, options)
  check_replaceable(options.out)
  check_replaceable(options.patch)
  save_release(release, options)
  print_lines(report.of_release(release, previous, max_bytes))
}

spec fn is_ready_to_save(options: UpdateOptions) -> Bool {
  check_replaceable(options.out) returned _
    and check_replaceable(options.patch) returned _
    and lock_folder_of(options.patch.path()) returned _
}

fn save_release(release: Release, options: UpdateOptions) {
  patch_path = options.patch.path()
  _turn = lock_folder_of(patch_path)

  // Whatever fails, a usable patch is never left beside a build that it doesn't give.
  if holds_something_else(patch_path, release.patch) { io.save(patch_path, []) }
  save_build(release.build, options.out)

  // Some names can't be seen to clash until one of them is a file, as on a disk that ignores case.
  check_apart(options.patch, options.out)
  io.save(patch_path, release.patch)
}

// Waits for any other update that's saving a patch there. The lock can't be on the file, which may
// be missing, and which each save replaces.
fn lock_folder_of(path: Path) -> io.Lock {
  claim never uses files except [files.read, file_details.with_parent, io.Folder.lock]

  file_details.with_parent(file_details.resolve_link(path), (folder, _) => folder.lock())
}

fn holds_something_else(path: Path, contents: [u8]) -> Bool {
  io.stat(path) is not none and io.read(path) != contents
}

fn check_outputs_apart(art: cli.File, options: UpdateOptions) {
  check_apart(options.out, options.patch)
  for output in [options.out, options.patch] {
    for input in [art, options.previous] { check_apart(output, input) }
  }
}

// The output may be the old build itself, which is then replaced completely or not at all.
fn apply(file: cli.File, patch_file: cli.File, out: cli.File) {
  // Nothing is written but a build that has passed the patch's checks.
  claim before save_build(saved, _) { last patch.apply returned made and saved == made }
  claim before save_build(_, place) { place.path() == out.path() }
  claim never uses files except [files.read, save_build]

  check_apart(out, patch_file)
  (previous, contents) = (load_build(file), io.read(patch_file.path()))
  next = patch.apply(previous, contents) catch refusal {
    match refusal {
      :wrong_build => fail error.other("{patch_file} wasn't made for the build in {file}")
      :damaged => fail error.other("{patch_file} is damaged, or isn't a patch")
    }
  }

  save_build(next, out)
}

fn decode(file: cli.File, options: DecodeOptions) {
  // Of the calls that it can make, only `save_with` could change what a file holds.
  claim if not options.replace { io.Folder.save_with never called }
  claim before io.Folder.open_or_create(path) { path == options.out.path() }
  claim never uses files except [
    files.read,
    io.Folder.open_or_create,
    io.Folder.make_folders,
    io.Folder.save_new,
    io.Folder.save_with,
    io.Folder.sync,
  ]

  release = load_build(file)
  decoded.check_names(release)
  folder = io.Folder.open_or_create(options.out.path())
  if io.stat(file.path()) is some(input) and decoded.would_replace(release, folder, input) {
    fail clash(options.out, file)
  }

  if options.replace {
    decoded.replace_all(release, folder)
  } else {
    decoded.add_missing(release, folder)
  }
}

// Refuses an output that is, or is inside, something else that the command uses. A save follows a
// link even if it leads to nothing yet, which `is_within` alone wouldn't.
fn check_apart(out: cli.File, other: cli.File) {
  if io.is_within(file_details.resolve_link(out.path()), other.path()) { fail clash(out, other) }
}

fn clash(out: cli.File, other: cli.File) -> error.Error {
  error.other("writing {out} would change {other}")
}

fn load_build(file: cli.File) -> Build {
  contents = io.read(file.path())
  build.read(contents) catch _ { fail error.other("{file} is damaged, or isn't a build") }
}

fn save_build(release: Build, out: cli.File) {
  claim before io.save_with(path, _, _) { path == out.path() }
  claim never uses files except [io.save_with]

  io.save_with(out.path(), fill: add => release.write(add))
}

data Abandoned {}

// Refuses a place where no plain file can be saved, by beginning a save there and abandoning it.
fn check_replaceable(out: cli.File) {
  claim io.save_with never returned _
  claim never uses files except [files.read, io.save_with]

  path = out.path()
  if io.stat(path) is some(found) and found.kind is not :file {
    fail io.error(path, if found.kind is :folder { :is_folder } else { :not_file })
  }

  io.save_with(path, fill: _ => fail Abandoned {}) catch e {
    // The failure may name where a link leads, and not the output.
    if e is io.Error(failure) { fail io.error(path, failure.reason) }
  }
}

fn print_lines(lines: [Text]) {
  for line in lines { Console.print(printf.replace_control_chars(line)) }
}
