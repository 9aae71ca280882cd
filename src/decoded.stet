// Writes a build's textures to a folder, as the pictures that `decode` gives.
import error
import io
import ./build { Build, Texture }
import ./netpbm
import ./picture

fn file_name(texture: Texture) -> Text { "{texture.name}.pam" }

// Refuses a build in which one texture's picture would have to be a folder above another's.
pub fn check_names(release: Build) {
  for outer in release.textures {
    // The names are sorted, so if any has this prefix, the first that doesn't sort before it does.
    prefix = "{file_name(outer)}/"
    position = release.textures.partition_point(texture => texture.name < prefix)
    if release.textures.get(position) is some(inner) and inner.name.starts_with(prefix) {
      fail error.other(
        "can't decode {outer.name} and {inner.name}: one's picture would be the other's folder"
      )
    }
  }
}

// Whether this file is in the place of one of the build's pictures.
pub fn would_replace(release: Build, folder: io.Folder, file: io.Stat) -> Bool {
  release.textures.any(texture => {
    folder.stat(file_name(texture)) is some(found) and found.is_same_file(file)
  })
}

// Saves each texture as a PAM picture, over any file that's in its place.
pub fn replace_all(release: Build, folder: io.Folder) {
  for texture in release.textures {
    _ = make_parent(texture, folder)
    folder.save_with(file_name(texture), fill: add => add(picture_file(release, texture)))
  }
}

// Saves the pictures that the folder lacks, or none if something else is in any picture's place.
pub fn add_missing(release: Build, folder: io.Folder) {
  var was_saved = List<Bool>()
  for texture in release.textures { was_saved.push(check_place(release, texture, folder)) }

  for i, texture in release.textures {
    parent = make_parent(texture, folder)
    if was_saved[i] {
      folder.sync(parent)  // The run that saved it may have stopped before its name was durable.
    } else {
      folder.save_new(file_name(texture), picture_file(release, texture)) catch e {
        // Another program may have taken the place since it was checked.
        if e.reason is not :exists or not check_place(release, texture, folder) { fail e }
      }
    }
  }
}

// Returns whether a texture's picture is already in its place, and fails if something else is.
fn check_place(release: Build, texture: Texture, folder: io.Folder) -> Bool {
  file = folder.open(file_name(texture)) catch io.Error { reason: :missing, .. } { return false }
  contents = picture_file(release, texture)
  if file.size() != contents.size or file.read_all() != contents {
    fail error.other("{file.name} already holds something else. Pass --replace to replace it")
  }

  true
}

// Makes the folder that a texture's picture goes in, and returns its name.
fn make_parent(texture: Texture, folder: io.Folder) -> Str {
  (parent, some(_)) = texture.name.cut_last('/') else return ""
  folder.make_folders(parent)
  parent
}

fn picture_file(release: Build, texture: Texture) -> List<u8> {
  header = netpbm.rgba_header(texture.dimensions)
  picture.render(texture.dimensions, release.blocks_of(texture), header)
}
