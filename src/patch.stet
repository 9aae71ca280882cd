// A patch turns one build into the next:
//
//   "TXP1"
//   the SHA-256 of the old build, and then of the new one
//   the layout, which lists the new build's textures: a varint for the number of entries, and each
//     either  a varint n above 0 and a varint i, to reuse n old textures starting with the ith
//     or      a varint 0 and a new texture, as it's written in a build
//   the edits to the blocks of all those textures (see edits.stet)
import cursor { Cursor }
import leb128
import parallel
import sha256 { Sha256 }
import ./block { Block }
import ./build { Build, Damaged }
import ./edits

const magic = "TXP1"
const digest_size = 32
const header_size = magic.size + 2 * digest_size

pub type Refusal = wrong_build | damaged

// An entry of the layout. `first` is a position in the old build, and `position` in the new one.
type Entry = reused(first: Size, count: Size) | added(position: Size)

pub fn between(previous: Build, next: Build) -> List<u8> {
  (old_digest, new_digest) = parallel.both_complete(() => digest(previous), () => digest(next))
  var output = concat([magic, old_digest, new_digest])
  put_layout(previous, next, edit output)
  edits.put(blocks_before_edits(previous, next), next.blocks, edit output)
  output
}

// Returns the size of the patch if it edits no block. That depends only on which textures there
// are.
pub fn overhead(previous: Build, next: Build) -> Size {
  var layout = List<u8>()
  put_layout(previous, next, edit layout)
  header_size + layout.size + edits.overhead(next.blocks.size)
}

// A build that has been patched already is returned as it is, so an installer can safely retry.
pub fn apply(previous: Build, file: [u8]) -> Build fails Refusal {
  claim never panics
  claim if succeeds {
    digest(result) == file[magic.size + digest_size..header_size]
  }

  if file.size < header_size or not file.starts_with(magic) { fail :damaged }
  old_digest = file[magic.size..magic.size + digest_size]
  new_digest = file[magic.size + digest_size..header_size]

  found = digest(previous)
  if found != old_digest {
    if found == new_digest { return previous }
    fail :wrong_build
  }

  next = read_body(previous, file[header_size..]) catch _ { fail :damaged }
  if digest(next) != new_digest { fail :damaged }
  next
}

fn digest(release: Build) -> [u8; digest_size] {
  var hash = Sha256.new()
  release.write(piece => hash.add(piece))
  hash.digest()
}

fn layout_of(previous: Build, next: Build) -> List<Entry> {
  var entries = List<Entry>()
  for position, texture in next.textures {
    source = previous.find(texture.name, texture.dimensions) else {
      entries.push(:added(position))
      continue
    }

    if entries.last() is some(:reused(first, count)) and first + count == source {
      entries[entries.size - 1] = :reused(first, count + 1)
    } else {
      entries.push(:reused(source, 1))
    }
  }

  entries
}

fn put_layout(previous: Build, next: Build, edit output: List<u8>) {
  entries = layout_of(previous, next)
  leb128.put(edit output, u64(entries.size))
  for entry in entries {
    match entry {
      :reused(first, count) => {
        leb128.put(edit output, u64(count))
        leb128.put(edit output, u64(first))
      }
      :added(position) => {
        leb128.put(edit output, 0)
        next.put_texture(next.textures[position], edit output)
      }
    }
  }
}

// Returns the blocks that the layout alone gives a player.
fn blocks_before_edits(previous: Build, next: Build) -> List<Block> {
  var blocks = List<Block>()
  for texture in next.textures {
    if previous.find(texture.name, texture.dimensions) is some(source) {
      blocks.extend(previous.blocks_of(previous.textures[source]))
    } else {
      blocks.extend(next.blocks_of(texture))
    }
  }

  blocks
}

fn read_body(previous: Build, body: [u8]) -> Build fails Damaged | cursor.Error {
  var input = cursor.new(body), next = Build.new()
  for _ in 0..input.varint_size() { read_entry(previous, edit next, edit input) }
  next.edit_blocks((edit blocks) => edits.apply(edit blocks, edit input))
  if not input.is_at_end() { fail Damaged {} }
  next
}

fn read_entry(previous: Build, edit next: Build, edit input: Cursor) fails Damaged | cursor.Error {
  count = input.varint_size()
  if count == 0 { return next.read_texture(edit input) }

  first = input.varint_size()
  if first + count > previous.textures.size { fail Damaged {} }
  for texture in previous.textures[first..first + count] {
    // No texture can be reused twice, so a small patch can't fill memory.
    if not next.can_add(texture.name) { fail Damaged {} }
    next.add(texture.name, texture.dimensions, previous.blocks_of(texture))
  }
}
