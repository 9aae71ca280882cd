// A folder of pictures. A texture's name is its picture's path in the folder, less the extension.
import error
import io
import system
import ./build { Build, Texture }
import ./netpbm
import ./picture { Picture }

data Source { name: Text, file: Text }

// Calls `visit` with each texture's name and picture, in the order of their names. Only one picture
// is in memory at a time.
pub fn each_picture(path: Path, visit: fn(Str, Picture)) {
  folder = io.Folder.open_to_read(path)
  for source in list_sources(folder) {
    contents = folder.read(source.file)
    found = netpbm.read(contents) catch e {
      fail error.other("{folder.name_of(source.file)}: {system.unquoted_line(e.message)}")
    }

    visit(source.name, found)
  }
}

fn list_sources(folder: io.Folder) -> List<Source> {
  var sources = List<Source>()
  for entry in folder.walk(enter: below => not is_hidden(below)) {
    if entry.stat.kind is :folder or is_hidden(entry.name) { continue }

    (name, extension) = entry.name.cut_last('.')
    if extension?.lower_ascii() is some("ppm" | "pam") {
      sources.push(Source { name, file: entry.name })
    } else {
      Log.line("texpatch: skipped {folder.name_of(entry.name)}, which isn't a .ppm or .pam file")
    }
  }

  // A mistyped folder would otherwise make a patch that removes every texture.
  if sources.is_empty() { fail error.other("{folder.name} has no .ppm or .pam files") }

  sources.sort_by(source => source.name[..])
  for i in 1..sources.size {
    if sources[i - 1].name == sources[i].name {
      fail error.other("{sources[i - 1].file} and {sources[i].file} would be the same texture")
    }
  }

  sources
}

fn is_hidden(path: Str) -> Bool { path.starts_with(".") or path.contains("/.") }

fn decoded_name(texture: Texture) -> Text { "{texture.name}.pam" }

// Whether `save_decoded` would put a picture in this file's place.
pub fn would_replace(release: Build, folder: io.Folder, file: io.Stat) -> Bool {
  release.textures.any(texture => {
    folder.stat(decoded_name(texture)) is some(found) and found.is_same_file(file)
  })
}

// Saves each texture as a PAM picture.
pub fn save_decoded(release: Build, folder: io.Folder) {
  for texture in release.textures {
    if texture.name.cut_last('/') is (parent, some(_)) { folder.make_folders(parent) }
    folder.save_with(decoded_name(texture), fill: add => {
      add(netpbm.rgba_header(texture.dimensions))
      add(picture.render(texture.dimensions, release.blocks_of(texture)))
    })
  }
}
