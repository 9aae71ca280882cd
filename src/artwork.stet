// A folder of pictures. A texture's name is its picture's path in the folder, less the extension.
import error
import io
import system
import ./build { Build }
import ./netpbm
import ./picture { Picture }

data PictureFile { name: Text, path: Text }

// Calls `visit` with each texture's name and picture, in the order of their names. Only one picture
// is in memory at a time. It first refuses artwork in which one of `previous`'s textures has only a
// file in another format.
pub fn each_picture(path: Path, previous: Build, visit: fn(Str, Picture)) {
  folder = io.Folder.open_to_read(path)
  for file in list_pictures(folder, previous) {
    contents = folder.read(file.path)
    found = netpbm.read(contents) catch e {
      fail error.other("{folder.name_of(file.path)}: {system.unquoted_line(e.message)}")
    }

    visit(file.name, found)
  }
}

// Whether a folder has been listed, and any link in the listing is hidden.
pub spec fn found_no_link() -> Bool {
  any io.Folder.walk returned entries {
    every entry in entries { entry.stat.kind is not :link or is_hidden(entry.name) }
  }
}

fn list_pictures(folder: io.Folder, previous: Build) -> List<PictureFile> {
  claim if succeeds { found_no_link() }

  // Any file with an old texture's name, whatever its format, keeps that texture in the release.
  claim if succeeds {
    any io.Folder.walk returned entries {
      every entry in entries {
        name = cut_extension(entry.name).0
        if is_visible_file(entry) and previous.find_name(name) is not none {
          has_name(result, name)
        }
      }
    }
  }

  var pictures = List<PictureFile>(), skipped = List<Text>()
  entries = folder.walk(enter: below => not is_hidden(below))
  for i, entry in entries {
    invariant every done in entries[..i] {
      if is_visible_file(done) {
        has_name(pictures, cut_extension(done.name).0) or skipped.has(done.name)
      }
    }

    if entry.stat.kind is :folder or is_hidden(entry.name) { continue }

    // A link may stand for any number of textures, which a patch would remove if it were skipped.
    if entry.stat.kind is :link {
      fail error.other("{folder.name_of(entry.name)} is a link, and artwork can't have links in it")
    }

    (name, extension) = cut_extension(entry.name)
    if extension?.lower_ascii() is some("ppm" | "pam") {
      pictures.push(PictureFile { name, path: entry.name })
    } else {
      Log.line("texpatch: skipped {folder.name_of(entry.name)}, which isn't a .ppm or .pam file")
      skipped.push(entry.name)
    }
  }

  names = Set.of(pictures.map(file => file.name))
  stranded = skipped.filter(file => {
    (name, _) = cut_extension(file)
    previous.find_name(name) is not none and not names.has(name)
  })

  if stranded.min() is some(file) {
    advice: LogLine = "Convert the file, or take it out if the removal is meant"
    fail error.other("skipping {folder.name_of(file)} would remove its texture. {advice}")
  }

  prove every entry in entries {
    name = cut_extension(entry.name).0
    if is_visible_file(entry) and previous.find_name(name) is not none { has_name(pictures, name) }
  }

  // A mistyped folder would otherwise make a patch that removes every texture.
  if pictures.is_empty() { fail error.other("{folder.name} has no .ppm or .pam files") }

  pictures.sort_by(file => file.name[..])
  for i in 1..pictures.size {
    if pictures[i - 1].name == pictures[i].name {
      fail error.other("{pictures[i - 1].path} and {pictures[i].path} would be the same texture")
    }
  }

  pictures
}

spec fn is_visible_file(entry: io.Entry) -> Bool {
  entry.stat.kind is not :folder and not is_hidden(entry.name)
}

spec fn has_name(pictures: [PictureFile], name: Str) -> Bool {
  any file in pictures { file.name == name }
}

// A dot in a folder's name doesn't begin an extension.
fn cut_extension(path: Str) -> (Str, Str?) {
  (name, extension) = path.cut_last('.')
  if extension is some(rest) and rest.has('/') { (path, none) } else { (name, extension) }
}

fn is_hidden(path: Str) -> Bool { path.starts_with(".") or path.contains("/.") }
