// Runs the four commands. README.md describes each command, and the exit codes.
import cli
import error
import file_details
import io
import printf
import system
import ./artwork
import ./budget { OverBudget }
import ./build { Build }
import ./candidates { Standard }
import ./command_line { Command, DecodeOptions, Role, UpdateOptions }
import ./decoded
import ./outcome { OutOfReach }
import ./patch
import ./quality { Level }
import ./report
import ./outputs { UpdateFiles, check_apart, save_build }
import ./survey { Survey }
import ./update { Release }

// The limits in package.stet can't say which files are used, so these rules for the program do.
// It has no way to reach a file but these, of which the last two have lists of their own.
claim never uses files except [
  io.save,
  io.save_with,
  io.read,
  io.Folder.open_to_read,
  io.Folder.walk,
  io.Folder.read,
  io.stat,
  io.is_within,
  file_details.resolve_link,
  outputs.lock_folder_of,
  decode,
]

// It writes only at the outputs on its command line.
claim before io.save(path, _, _) { was_given(:patch_output, path) }

claim before io.save_with(path, _, _) {
  was_given(:build_output, path) or was_given(:patch_output, path)
}

claim before io.Folder.open_or_create(path) { was_given(:picture_folder, path) }
claim before outputs.lock_folder_of(path) { was_given(:patch_output, path) }

// It reads only its inputs, and what's at an output already.
claim before io.read(path, _) {
  was_given(:input_file, path) or was_given(:patch_output, path)
}

claim before io.Folder.open_to_read(path) { was_given(:artwork, path) }

// It looks up no other place, unless a link at one of those leads there.
claim before io.stat(path) { was_named(path) }
claim before file_details.resolve_link(path) { was_named(path) }

claim before io.is_within(path, folder) {
  was_named(folder) and last file_details.resolve_link returned resolved and path == resolved
}

spec fn was_named(path: Path) -> Bool {
  any role in Role.all { was_given(role, path) }
}

spec fn was_given(role: Role, path: Path) -> Bool {
  any cli.read<Command>(_, _, _, _, _) returned command { command.names(role, path) }
}

// The inputs are sound, but no release meets the floor.
data NoRelease { exit_code: u8, message: Text }

fn main() -> u8 {
  command = cli.read<Command>("texpatch", reject_repeats: true) catch e { return cli.report(e) }
  run(command) catch e {
    if e is NoRelease(refusal) {
      return io.report(refusal.exit_code, "texpatch: {system.unquoted_line(refusal.message)}")
    }

    return io.report(1, "texpatch: {e}")
  }

  0
}

fn run(command: Command) {
  match command {
    :encode(art, options) => encode(art, options.out)
    :update(art, options) => make_update(art, options)
    :apply(file, patch_file, options) => apply(file, patch_file, options.out)
    :decode(file, options) => decode(file, options)
  }
}

fn encode(art: cli.File, out: cli.File) {
  // No build is made from artwork that has a link in it.
  claim before save_build(_, _) { artwork.found_no_link() }
  claim before save_build(_, place) { place.path() == out.path() }
  claim never uses files except [files.read, save_build]

  check_apart(out, art)
  var release = Build.new(), lines = List<Text>()
  artwork.list(art.path()).each_picture((name, picture) => {
    fits = picture.encode()
    release.add(name, picture.dimensions, fits.map(fresh => fresh.block))
    summary = quality.summarize(picture.dimensions, position => fits[position].error)
    lines.push("{name}: {summary.text()}")
  })

  save_build(release, out)
  print_lines(lines)
}

fn make_update(art: cli.File, options: UpdateOptions) {
  claim before make_release(_, previous, _) {
    last load_build(file) returned loaded
      and file.path() == options.previous.path()
      and previous == loaded
  }

  // Nothing is written unless there's a release that has passed its checks.
  claim before save_build(saved, place) {
    last update.release returned made and place.path() == options.out.path() and saved == made.build
  }

  claim before io.save(path, saved, _) {
    last update.release returned made
      and path == options.patch.path()
      and (saved == made.patch or saved.is_empty())
  }

  // An update that succeeds has saved that release's complete patch, where it was asked to.
  claim if succeeds {
    last update.release returned made
      and last io.save(path, saved, _) returned _
      and path == options.patch.path()
      and saved == made.patch
  }

  claim never uses files except [files.read, UpdateFiles.save]

  files = UpdateFiles { art, previous: options.previous, out: options.out, patch: options.patch }
  files.refuse_clash()
  previous = load_build(options.previous)
  release = make_release(art, previous, options)
  files.save(release)
  print_lines(report.of_release(release, previous, options.budget.bytes))
}

fn make_release(art: cli.File, previous: Build, options: UpdateOptions) -> Release {
  // No release is made from artwork that has a link in it.
  claim before update.release(_, _, _) { artwork.found_no_link() }

  // Any file with an old texture's name, whatever its format, keeps that texture in the release.
  claim before artwork.Listing.each_picture(listing, _) { listing.keeps_old_textures(previous) }

  // The release is made on the terms that were asked for.
  claim before update.release(asked, limit, sector_size) {
    limit == options.budget.bytes
      and sector_size == options.pad.bytes
      and asked.standard.floor == Level(options.floor)
      and asked.standard.allows_busy == options.allow_busy
      and (asked.finder is not none) == options.borrow
  }

  listing = artwork.list(art.path())
  listing.check_old_textures(previous)

  standard = Standard(options.floor, options.good_enough, options.allow_busy)
  var survey = Survey(previous, standard, options.borrow)
  listing.each_picture((name, picture) => survey.add(name, picture))

  max_bytes = options.budget.bytes
  update.release(survey, max_bytes, options.pad.bytes) catch e {
    fail match e {
      OverBudget(over) => NoRelease {
        exit_code: 3,
        message: report.over_budget(over.needed, max_bytes),
      }
      OutOfReach(busy) => NoRelease { exit_code: 4, message: report.out_of_reach(busy) }
    }
  }
}

// The output may be the old build itself, which is then replaced completely or not at all.
fn apply(file: cli.File, patch_file: cli.File, out: cli.File) {
  // Nothing is written but a build that has passed the patch's checks.
  claim before save_build(saved, _) { last patch.apply returned made and saved == made }
  claim before save_build(_, place) { place.path() == out.path() }
  claim never uses files except [files.read, save_build]

  check_apart(out, patch_file)
  (previous, contents) = (load_build(file), io.read(patch_file.path()))
  next = patch.apply(previous, contents) catch refusal {
    match refusal {
      :wrong_build => fail error.other("{patch_file} wasn't made for the build in {file}")
      :damaged => fail error.other("{patch_file} is damaged, or isn't a patch")
    }
  }

  save_build(next, out)
}

fn decode(file: cli.File, options: DecodeOptions) {
  // Of the calls that it can make, only `save_with` could change what a file holds.
  claim if not options.replace { io.Folder.save_with never called }
  claim before io.Folder.open_or_create(path) { path == options.out.path() }
  claim never uses files except [
    io.read,
    io.stat,
    io.Folder.open_or_create,
    io.Folder.stat,
    io.Folder.open,
    io.File.size,
    io.File.read_all,
    io.Folder.make_folders,
    io.Folder.save_new,
    io.Folder.save_with,
    io.Folder.sync,
  ]

  release = load_build(file)
  decoded.check_names(release)
  folder = io.Folder.open_or_create(options.out.path())
  if io.stat(file.path()) is some(input) and decoded.would_replace(release, folder, input) {
    fail outputs.clash(options.out, file)
  }

  if options.replace {
    decoded.replace_all(release, folder)
  } else {
    decoded.add_missing(release, folder)
  }
}

fn load_build(file: cli.File) -> Build {
  contents = io.read(file.path())
  build.read(contents) catch _ { fail error.other("{file} is damaged, or isn't a build") }
}

fn print_lines(lines: [Text]) {
  for line in lines { Console.print(printf.replace_control_chars(line)) }
}
