// Reads a folder of pictures. A texture's name is its picture's path there, less the extension.
import error
import io
import system
import ./build { Build }
import ./netpbm
import ./picture { Picture }

// The files that aren't hidden. `pictures` is in the order of the textures' names, and `skipped`
// has the paths of the others.
pub type Listing { folder: io.Folder, pictures: List<PictureFile>, skipped: List<Text> }

data PictureFile { name: Text, path: Text }

// Sorts out the folder's files, with a warning for each that's skipped.
pub fn list(path: Path) -> Listing {
  claim if succeeds { found_no_link() }
  claim if succeeds {
    any io.Folder.walk returned entries { are_listed(entries, result.pictures, result.skipped) }
  }

  folder = io.Folder.open_to_read(path)
  var pictures = List<PictureFile>(), skipped = List<Text>()
  entries = folder.walk(enter: below => not is_hidden(below))
  for i, entry in entries {
    invariant are_listed(entries[..i], pictures, skipped)

    if entry.stat.kind is :folder or is_hidden(entry.name) { continue }

    // A link may stand for any number of textures, which a patch would remove if it were skipped.
    if entry.stat.kind is :link {
      fail error.other("{folder.name_of(entry.name)} is a link, and artwork can't have links in it")
    }

    (name, extension) = cut_extension(entry.name)
    if extension?.lower_ascii() is some("ppm" | "pam") {
      pictures.push(PictureFile { name, path: entry.name })
    } else {
      Log.line("texpatch: skipped {folder.name_of(entry.name)}, which isn't a .ppm or .pam file")
      skipped.push(entry.name)
    }
  }

  pictures.sort_by(file => file.name[..])
  Listing { folder, pictures, skipped }
}

// Refuses artwork in which an old texture has only a file in another format.
pub fn Listing.check_old_textures(self, previous: Build) {
  claim if succeeds {
    every path in @skipped {
      name = cut_extension(path).0
      if previous.find_name(name) is not none { has_name(@pictures, name) }
    }
  }

  names = Set.of(@pictures.map(file => file.name))
  stranded = @skipped.filter(path => {
    (name, _) = cut_extension(path)
    previous.find_name(name) is not none and not names.has(name)
  })

  if stranded.min() is some(path) {
    advice: LogLine = "Convert the file, or take it out if the removal is meant"
    fail error.other("skipping {@folder.name_of(path)} would remove its texture. {advice}")
  }
}

// Calls `visit` with each texture's name and picture, in the order of their names. Only one picture
// is in memory at a time.
pub fn Listing.each_picture(self, visit: fn(Str, Picture)) {
  @check_has_pictures()
  @check_names_differ()
  for file in @pictures {
    contents = @folder.read(file.path)
    found = netpbm.read(contents) catch e {
      fail error.other("{@folder.name_of(file.path)}: {system.unquoted_line(e.message)}")
    }

    visit(file.name, found)
  }
}

// A mistyped folder would otherwise make a patch that removes every texture.
fn Listing.check_has_pictures(self) {
  if @pictures.is_empty() { fail error.other("{@folder.name} has no .ppm or .pam files") }
}

fn Listing.check_names_differ(self) {
  for i in 1..@pictures.size {
    (first, second) = (@pictures[i - 1], @pictures[i])
    if first.name == second.name {
      fail error.other("{first.path} and {second.path} would be the same texture")
    }
  }
}

// A dot in a folder's name doesn't begin an extension.
fn cut_extension(path: Str) -> (Str, Str?) {
  (name, extension) = path.cut_last('.')
  if extension is some(rest) and rest.has('/') { (path, none) } else { (name, extension) }
}

fn is_hidden(path: Str) -> Bool { path.starts_with(".") or path.contains("/.") }

// ## The artwork, as the claims describe it

// Whether a folder has been listed, and any link in the listing is hidden.
pub spec fn found_no_link() -> Bool {
  any io.Folder.walk returned entries {
    every entry in entries { entry.stat.kind is not :link or is_hidden(entry.name) }
  }
}

// Whether any file with an old texture's name, whatever its format, keeps that texture in the
// release.
pub spec fn Listing.keeps_old_textures(self, previous: Build) -> Bool {
  any io.Folder.walk returned entries {
    every entry in entries {
      name = cut_extension(entry.name).0
      if is_visible_file(entry) and previous.find_name(name) is not none {
        has_name(@pictures, name)
      }
    }
  }
}

spec fn are_listed(entries: [io.Entry], pictures: [PictureFile], skipped: [Text]) -> Bool {
  every entry in entries {
    if is_visible_file(entry) {
      has_name(pictures, cut_extension(entry.name).0) or skipped.has(entry.name)
    }
  }
}

spec fn is_visible_file(entry: io.Entry) -> Bool {
  entry.stat.kind is not :folder and not is_hidden(entry.name)
}

spec fn has_name(pictures: [PictureFile], name: Str) -> Bool {
  any file in pictures { file.name == name }
}
