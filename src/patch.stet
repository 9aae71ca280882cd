// A patch turns one build into the next:
//
//   "TXP1"
//   the SHA-256 of the old build, and then of the new one
//   the layout, which lists the new build's textures: a varint for the number of entries, and each
//     either  a varint n above 0 and a varint i, to reuse n old textures starting with the ith
//     or      a varint 0 and a new texture, as it's written in a build
//     or      a byte from 1 to 127, a varint for the number of old textures, and a varint i, and
//             then a texture that borrows blocks from the ith old one (see borrowed.stet).
//             The byte is 1 + i % 127. To an older `apply`, this reuses textures that aren't there
//   the edits to the blocks of all those textures (see edits.stet)
//   any number of zero bytes, as padding
import cursor { Cursor }
import leb128
import parallel
import sha256 { Sha256 }
import ./block
import ./borrowed
import ./build { Build, Damaged }
import ./edits
import ./picture { Dimensions }

const magic = "TXP1"
const digest_size = 32
const header_size = magic.size + 2 * digest_size

pub type Refusal = wrong_build | damaged

// An entry of the layout. `position` is in the new build, and `first` and `lender` in the old one.
type Entry =
  | reused(first: Size, count: Size)
  | added(position: Size)
  | borrowed(position: Size, lender: Size)

// For each texture of the new build that borrows, the position of the old one that it borrows from.
pub type Lenders = Map<Size, Size>

pub fn between(previous: Build, next: Build, lenders: Lenders = Map()) -> List<u8> {
  require every _, lender in lenders { lender < previous.textures.size }

  claim never panics

  spec laid_out = unedited(previous, next, lenders)
  claim result
    == "TXP1".bytes
      + digest(previous)
      + digest(next)
      + body_bytes(layout_of(previous, laid_out, lenders), previous, laid_out, next)

  (old_digest, new_digest) = parallel.both_complete(() => digest(previous), () => digest(next))
  var output = concat([magic, old_digest, new_digest])
  base = unedited(previous, next, lenders)
  put_layout(previous, base, lenders, edit output)
  edits.put(base.blocks, next.blocks, edit output)
  output
}

// Adds as few zeros as bring a patch to a multiple of the sector size.
pub fn pad(edit file: List<u8>, sector_size: Size) {
  require sector_size > 0

  claim file.size % sector_size == 0 and pads(file, old file, sector_size)

  file.grow_to(file.size.round_up(sector_size), 0)
}

// Returns the size of the patch if it edits no block. That depends only on which textures there
// are, and what they borrow from.
pub fn overhead(previous: Build, next: Build, lenders: Lenders = Map()) -> Size {
  var layout = List<u8>()
  put_layout(previous, next, lenders, edit layout)
  header_size + layout.size + edits.overhead(next.blocks.size)
}

// Returns how much smaller the overhead is if a texture borrows than if it's sent whole.
pub fn saving(previous: Build, lender: Size, borrower: Dimensions) -> Int {
  claim result <= 16 * borrower.blocks_shared_with(previous.textures[lender].dimensions) - 2

  // Either entry starts with one byte, and only one that borrows goes on to these.
  var naming = List<u8>()
  leb128.put(edit naming, u64(previous.textures.size))
  leb128.put(edit naming, u64(lender))
  block.encoded_size * borrower.blocks_shared_with(previous.textures[lender].dimensions)
    - naming.size
}

// A build that has been patched already is returned as it is, so an installer can safely retry.
pub fn apply(previous: Build, file: [u8]) -> Build fails Refusal {
  claim never panics
  claim if succeeds {
    digest(result) == file[magic.size + digest_size..header_size]
  }

  if file.size < header_size or not file.starts_with(magic) { fail :damaged }
  old_digest = file[magic.size..magic.size + digest_size]
  new_digest = file[magic.size + digest_size..header_size]

  found = digest(previous)
  if found != old_digest {
    if found == new_digest { return previous }
    fail :wrong_build
  }

  next = read_body(previous, file[header_size..]) catch _ { fail :damaged }
  if digest(next) != new_digest { fail :damaged }
  next
}

// Applying a patch gives exactly the build that it was made for.
pub proof fn round_trip(previous: Build, next: Build, lenders: Lenders) {
  require every _, lender in lenders { lender < previous.textures.size }

  claim apply(previous, between(previous, next, lenders)) == next
}

// So does a file that has any number of zeros after the patch, and any other byte there is damage.
pub proof fn only_zeros_may_follow(previous: Build, next: Build, lenders: Lenders, file: [u8]) {
  require every _, lender in lenders { lender < previous.textures.size }
  require file.starts_with(between(previous, next, lenders))

  claim if is_padding(file[between(previous, next, lenders).size..]) {
    apply(previous, file) == next
  } else {
    apply(previous, file) fails :damaged
  }
}

fn digest(release: Build) -> [u8; digest_size] {
  // The digest covers every byte of the build's file, up to the most that a hash can take.
  spec file = release.file_bytes()
  claim if file.size < 1 << 60 { result == sha256.sha256_of(file) }

  var hash = Sha256.new()
  spec var count = -1
  spec var added = List<u8>()
  release.write(piece => {
    invariant added == if count < 0 { [] } else { release.bytes_up_to(count) }
    invariant if added.size < 1 << 60 { hash.has_input(added) }

    hash.add(piece)

    spec count += 1
    spec added = added + piece
  })

  hash.digest()
}

fn layout_of(previous: Build, next: Build, lenders: Lenders) -> List<Entry> {
  claim if keeps_old_blocks(previous, next, lenders) {
    lays_out(result, previous, next, next.textures.size)
  }

  claim every entry in result {
    if entry is :added(position) | :borrowed(position, _) { position < next.textures.size }
  }

  claim every entry in result {
    if entry is :borrowed(position, lender) { lenders.get(position) == lender }
  }

  var entries = List<Entry>()
  for position, texture in next.textures {
    invariant if keeps_old_blocks(previous, next, lenders) {
      lays_out(entries, previous, next, position)
    }

    old_position = previous.find(texture.name, texture.dimensions) else {
      if lenders.get(position) is some(lender) {
        entries.push(:borrowed(position, lender))
      } else {
        entries.push(:added(position))
      }

      continue
    }

    if entries.last() is some(:reused(first, count)) and first + count == old_position {
      entries[entries.size - 1] = :reused(first, count + 1)
    } else {
      entries.push(:reused(old_position, 1))
    }
  }

  entries
}

fn put_layout(previous: Build, next: Build, lenders: Lenders, edit output: List<u8>) {
  claim output == old output + layout_bytes(layout_of(previous, next, lenders), previous, next)

  entries = layout_of(previous, next, lenders)
  leb128.put(edit output, u64(entries.size))
  for i, entry in entries {
    invariant output
      == old output
        + leb128.encoding(entries.size)
        + entries[..i].flat_map(done => entry_bytes(done, previous, next))

    match entry {
      :reused(first, count) => {
        leb128.put(edit output, u64(count))
        leb128.put(edit output, u64(first))
      }
      :added(position) => {
        leb128.put(edit output, 0)
        next.put_texture(next.textures[position], edit output)
      }
      :borrowed(position, lender) => {
        leb128.put(edit output, u64(check_digit(lender)))
        leb128.put(edit output, u64(previous.textures.size))
        leb128.put(edit output, u64(lender))
        texture = next.textures[position]
        borrowed.put(previous, lender, texture, next.blocks_of(texture), edit output)
      }
    }
  }
}

// Returns the build that the layout alone gives a player.
fn unedited(previous: Build, next: Build, lenders: Lenders = Map()) -> Build {
  claim result.textures == next.textures and keeps_old_blocks(previous, result, lenders)

  var base = Build.new()
  for i, texture in next.textures {
    invariant base.textures == next.textures[..i] and keeps_old_blocks(previous, base, lenders)

    if previous.find(texture.name, texture.dimensions) is some(old_position) {
      base.add(
        texture.name,
        texture.dimensions,
        previous.blocks_of(previous.textures[old_position]),
      )
    } else if lenders.get(i) is some(lender) {
      own = next.blocks_of(texture)
      blocks = List.filled_by(own.size, at => {
        previous.lent_block(lender, texture.dimensions, at) else own[at]
      })

      base.add(texture.name, texture.dimensions, blocks)
    } else {
      base.add(texture.name, texture.dimensions, next.blocks_of(texture))
    }
  }

  base
}

fn read_body(previous: Build, body: [u8]) -> Build fails Damaged | cursor.Error {
  claim every entries: List<Entry> {
    every base: Build {
      every next: Build {
        if lays_out(entries, previous, base, base.textures.size)
            and base.textures == next.textures
            and body.starts_with(body_bytes(entries, previous, base, next)) {
          if is_padding(body[body_bytes(entries, previous, base, next).size..]) {
            succeeds and result == next
          } else {
            fails
          }
        }
      }
    }
  }

  var input = cursor.new(body), found = read_layout(previous, edit input)
  found.edit_blocks((edit blocks) => edits.apply(edit blocks, edit input))
  if input.rest.any(byte => byte != 0) { fail Damaged {} }
  found
}

fn read_layout(previous: Build, edit input: Cursor) -> Build fails Damaged | cursor.Error {
  claim every entries: List<Entry> {
    every base: Build {
      if lays_out(entries, previous, base, base.textures.size)
          and (old input.rest).starts_with(layout_bytes(entries, previous, base)) {
        succeeds
          and result == base
          and old input.rest == layout_bytes(entries, previous, base) + input.rest
      }
    }
  }

  var found = Build.new()
  count = input.varint_size()
  for i in 0..count {
    invariant every entries: List<Entry> {
      every base: Build {
        if lays_out(entries, previous, base, base.textures.size)
            and (old input.rest).starts_with(layout_bytes(entries, previous, base)) {
          count == entries.size
            and found.is_start_of(base)
            and found.textures.size == texture_count(entries[..i])
            and old input.rest
              == leb128.encoding(count)
                + entries[..i].flat_map(done => entry_bytes(done, previous, base))
                + input.rest
        }
      }
    }

    prove every entries: List<Entry> {
      every base: Build {
        if lays_out(entries, previous, base, base.textures.size)
            and (old input.rest).starts_with(layout_bytes(entries, previous, base)) {
          entries[i].stands_for(previous, base, found.textures.size)
            and input.rest.starts_with(entry_bytes(entries[i], previous, base))
        }
      }
    }

    read_entry(previous, edit found, edit input)
  }

  found
}

fn read_entry(previous: Build, edit next: Build, edit input: Cursor) fails Damaged | cursor.Error {
  claim every entry: Entry {
    every base: Build {
      if (old next).is_start_of(base)
          and entry.stands_for(previous, base, old next.textures.size)
          and (old input.rest).starts_with(entry_bytes(entry, previous, base)) {
        succeeds
          and next.is_start_of(base)
          and next.textures.size == old next.textures.size + entry.texture_count()
          and old input.rest == entry_bytes(entry, previous, base) + input.rest
      }
    }
  }

  count = input.varint_size()
  if count == 0 { return next.read_texture(edit input) }

  first = input.varint_size()
  if first != previous.textures.size { return reuse(previous, first, count, edit next) }

  lender = input.varint_size()
  if lender >= previous.textures.size or count != check_digit(lender) { fail Damaged {} }
  borrowed.read(previous, lender, edit next, edit input)
}

// The digests can't show damage that names another lender with the same blocks.
fn check_digit(lender: Size) -> Size { 1 + lender % 127 }

fn reuse(previous: Build, first: Size, count: Size, edit next: Build) fails Damaged {
  claim every base: Build {
    if (old next).is_start_of(base)
        and Entry.reused(first, count).stands_for(previous, base, old next.textures.size) {
      succeeds and next.is_start_of(base) and next.textures.size == old next.textures.size + count
    }
  }

  if first + count > previous.textures.size { fail Damaged {} }
  for i, texture in previous.textures[first..first + count] {
    invariant next.textures.size == old next.textures.size + i
    invariant every base: Build {
      if (old next).is_start_of(base)
          and Entry.reused(first, count).stands_for(previous, base, old next.textures.size) {
        next.is_start_of(base)
      }
    }

    // No texture can be reused twice. A copy has to borrow, under a name of its own.
    if not next.can_add(texture.name) { fail Damaged {} }
    next.add(texture.name, texture.dimensions, previous.blocks_of(texture))
  }
}

// ## The format, as the claims describe it
// `base` is the build that the layout gives, before any edit.

spec fn body_bytes(entries: [Entry], previous: Build, base: Build, next: Build) -> List<u8> {
  layout_bytes(entries, previous, base) + edits.pages_from(0, base.blocks, next.blocks)
}

// Whether the file is the patch, and then less than a sector of zeros.
pub spec fn pads(file: [u8], plain: [u8], sector_size: Int) -> Bool {
  file.starts_with(plain)
    and is_padding(file[plain.size..])
    and file.size < plain.size + sector_size
}

spec fn is_padding(bytes: [u8]) -> Bool {
  every byte in bytes { byte == 0 }
}

spec fn layout_bytes(entries: [Entry], previous: Build, base: Build) -> List<u8> {
  leb128.encoding(entries.size) + entries.flat_map(entry => entry_bytes(entry, previous, base))
}

spec fn entry_bytes(entry: Entry, previous: Build, base: Build) -> List<u8> {
  opaque

  match entry {
    :reused(first, count) => leb128.encoding(count) + leb128.encoding(first)
    :added(position) => {
      texture = base.textures.get(position) else return []
      leb128.encoding(0) + base.texture_bytes(texture)
    }
    :borrowed(position, lender) => {
      texture = base.textures.get(position) else return []
      leb128.encoding(1 + lender % 127)
        + leb128.encoding(previous.textures.size)
        + leb128.encoding(lender)
        + borrowed.bytes_of(previous, lender, texture, base.blocks_of(texture))
    }
  }
}

// Whether the entries stand for the first `count` textures of `base`, in order.
spec fn lays_out(entries: [Entry], previous: Build, base: Build, count: Int) -> Bool {
  texture_count(entries) == count and every i, entry in entries {
    entry.stands_for(previous, base, texture_count(entries[..i]))
  }
}

spec fn texture_count(entries: [Entry]) -> Int { entries.sum(entry => entry.texture_count()) }

spec fn Entry.texture_count(self) -> Int {
  if self is :reused(_, count) { count } else { 1 }
}

// Whether the entry gives the textures of `base` that start at this position.
spec fn Entry.stands_for(self, previous: Build, base: Build, at: Int) -> Bool {
  match self {
    :reused(first, count) => count > 0
      and 0 <= at
      and first + count <= previous.textures.size
      and at + count <= base.textures.size
      and every i in 0..count { is_same_texture(previous, first + i, base, at + i) }
    :added(position) => position == at and at < base.textures.size
    :borrowed(position, lender) => position == at and is_lent_to(previous, lender, base, at)
  }
}

spec fn keeps_old_blocks(previous: Build, base: Build, lenders: Lenders) -> Bool {
  every position, texture in base.textures {
    if previous.find(texture.name, texture.dimensions) is some(old_position) {
      is_same_texture(previous, old_position, base, position)
    } else if lenders.get(position) is some(lender) {
      is_lent_to(previous, lender, base, position)
    }
  }
}

spec fn is_lent_to(previous: Build, lender: Size, base: Build, position: Int) -> Bool {
  texture = base.textures.get(position) else return false
  borrowed.has_lent_blocks(previous, lender, texture.dimensions, base.blocks_of(texture))
}

spec fn is_same_texture(previous: Build, old_position: Int, base: Build, position: Int) -> Bool {
  was = previous.textures.get(old_position) else return false
  now = base.textures.get(position) else return false
  was.name == now.name
    and was.dimensions == now.dimensions
    and previous.blocks_of(was) == base.blocks_of(now)
}
