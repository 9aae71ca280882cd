// Finds the old texture that a moved, copied or resized one borrows from. README.md calls that its
// source.
import ./build { Build }
import ./picture { Picture }

pub type Finder { previous: read Build }

pub fn Finder.new(previous: Build) -> Finder { Finder { previous } }

// Returns the position of the old texture with this name, or else of the nearest one of this size.
pub fn Finder.lender_for(edit self, name: Str, artwork: Picture) -> Size? {
  if @previous.find_name(name) is some(position) { return position }

  var nearest: Size? = none, least = Int.max_value()
  for position, texture in @previous.textures {
    if texture.dimensions != artwork.dimensions { continue }
    var total = 0
    for at, kept in @previous.blocks_of(texture) { total += artwork.tile(at).error_of(kept) }
    if total < least { (nearest, least) = (position, total) }
  }

  nearest
}
