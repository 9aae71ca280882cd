// The rules for saving builds and patches: which places are refused, and in what order an update
// checks and saves.
import cli
import error
import file_details
import io
import ./build { Build }
import ./update { Release }

// An update reads the first two of these, and saves the others.
pub data UpdateFiles { art: cli.File, previous: cli.File, out: cli.File, patch: cli.File }

// This comes before an update's work. Anything else that's wrong with an output is left for `save`,
// since a floor that can't be met is reported first.
pub fn UpdateFiles.refuse_clash(self) {
  if @overlap() is :clash(refusal) { fail refusal }
}

pub fn UpdateFiles.save(self, release: Release) {
  // Neither output is touched until a trial save of each has passed, and it's this update's turn.
  claim before save_build(_, place) { @is_ready() and place.path() == @out.path() }
  claim before io.save(path, _, _) { @is_ready() and path == @patch.path() }
  claim never uses files except [files.read, save_build, io.save, check_replaceable, lock_folder_of]

  // 1. Check both outputs, as they are now that the work is done.
  match @overlap() {
    :apart => {}
    :clash(refusal) => fail refusal
    :unknown(failure) => fail failure
  }

  check_replaceable(@out)
  check_replaceable(@patch)

  // 2. Wait for this update's turn, which lasts until it returns.
  patch_path = @patch.path()
  _turn = lock_folder_of(patch_path)

  // 3. Empty any other patch, so that whatever fails, none is left beside a build it doesn't give.
  if holds_something_else(patch_path, release.patch) { io.save(patch_path, []) }

  // 4. Save the build, and then its patch. Some names can't be seen to clash until one of them is a
  // file, as on a disk that ignores case.
  save_build(release.build, @out)
  check_apart(@patch, @out)
  io.save(patch_path, release.patch)
}

spec fn UpdateFiles.is_ready(self) -> Bool {
  check_replaceable(@out) returned _
    and check_replaceable(@patch) returned _
    and lock_folder_of(@patch.path()) returned _
}

// Whether an output would change an input or the other output. That's unknown if a place can't be
// looked up, as `v1/x` can't if v1 is a file.
type Overlap = apart | clash(error.Error) | unknown(io.Error)

fn UpdateFiles.overlap(self) -> Overlap {
  pairs = [(@out, @patch), (@out, @art), (@out, @previous), (@patch, @art), (@patch, @previous)]
  for (output, other) in pairs {
    is_clash = would_change(output, other) catch failure { return :unknown(failure) }
    if is_clash { return :clash(clash(output, other)) }
  }

  :apart
}

pub fn check_apart(out: cli.File, other: cli.File) {
  if would_change(out, other) { fail clash(out, other) }
}

// Whether an output is, or is inside, something else that the command uses. A save follows a link
// even if it leads to nothing yet, which `is_within` alone wouldn't.
fn would_change(out: cli.File, other: cli.File) -> Bool {
  io.is_within(file_details.resolve_link(out.path()), other.path())
}

pub fn clash(out: cli.File, other: cli.File) -> error.Error {
  error.other("writing {out} would change {other}")
}

pub fn save_build(release: Build, out: cli.File) {
  claim before io.save_with(path, _, _) { path == out.path() }
  claim never uses files except [io.save_with]

  io.save_with(out.path(), fill: add => release.write(add))
}

data Abandoned {}

// Refuses a place where no plain file can be saved, by beginning a save there and abandoning it.
fn check_replaceable(out: cli.File) {
  claim io.save_with never returned _
  claim never uses files except [files.read, io.save_with]

  path = out.path()
  if io.stat(path) is some(found) and found.kind is not :file {
    fail io.error(path, if found.kind is :folder { :is_folder } else { :not_file })
  }

  io.save_with(path, fill: _ => fail Abandoned {}) catch e {
    // The failure may name where a link leads, and not the output.
    if e is io.Error(failure) { fail io.error(path, failure.reason) }
  }
}

// Waits for any other update that's saving a patch there. The lock can't be on the file, which may
// be missing, and which each save replaces.
fn lock_folder_of(path: Path) -> io.Lock {
  claim never uses files except [
    file_details.resolve_link,
    file_details.with_parent,
    io.Folder.lock,
  ]
  claim before file_details.with_parent(place, _) {
    last file_details.resolve_link(link) returned resolved and link == path and place == resolved
  }

  file_details.with_parent(file_details.resolve_link(path), (folder, _) => folder.lock())
}

fn holds_something_else(path: Path, contents: [u8]) -> Bool {
  io.stat(path) is not none and io.read(path) != contents
}
