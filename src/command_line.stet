// The commands and their options. The comments on them are what --help prints.
import cli
import ./quality { Decibels }
import ./sizes { BinarySize, ByteCount, SectorSize }

// Encodes game textures so that updates are small.
pub type Command =
  | encode(art: cli.File, Output)  // encode a folder of pictures as a first build
  | update(art: cli.File, UpdateOptions)  // make the next build, and a patch that fits a budget
  | apply(build: cli.File, patch: cli.File, Output)  // apply a patch to the old build
  | decode(build: cli.File, DecodeOptions)  // write a build's textures to a folder, as pictures

pub data Output {
  out: cli.File,  // where to write the result
}

pub data UpdateOptions {
  previous: cli.File,            // the build that players have
  out: cli.File,                 // where to write the new build
  patch: cli.File,               // where to write the patch
  budget: ByteCount,             // the largest patch, such as 5000, 64KiB or 2MB
  floor: Decibels,               // the PSNR that every block has to reach
  good_enough: Decibels = 45.0,  // always keep an old block that reaches this and the floor

  // ship blocks that miss the floor whether kept, half replaced or encoded afresh,
  // with at most a quarter more squared error than their fresh encoding;
  // every other block still has to reach the floor
  allow_busy: Bool,

  // reuse the old build's blocks for textures that were moved, copied or resized;
  // players need this version of apply, or a later one
  borrow: Bool,

  // add zeros to bring the patch to a multiple of a size such as 4KiB, within the budget;
  // players need this version of apply, or a later one
  pad: SectorSize = BinarySize { bytes: 1 },
}

pub data DecodeOptions {
  out: cli.File,  // where to write the result
  replace: Bool,  // replace files that hold something else, even original artwork
}

pub Command is cli.Cli
pub Output is cli.Cli { out as "-o --out" }
pub DecodeOptions is cli.Cli { out as "-o --out" }

pub UpdateOptions is cli.Cli {
  previous as "--old",
  out as "-o --out",
  budget as "--budget SIZE",
  floor as "--floor DB",
  good_enough as "--good-enough DB",
  pad as "--pad SIZE"
}

// ## The files that a command names, as the claims describe them

pub type Role = artwork | input_file | build_output | patch_output | picture_folder

pub spec fn Command.names(self, role: Role, path: Path) -> Bool {
  match (role, self) {
    (:artwork, :encode(art, _) | :update(art, _)) => path == art.path()
    (:input_file, :update(_, options)) => path == options.previous.path()
    (:input_file, :apply(build, patch, _)) => path == build.path() or path == patch.path()
    (:input_file, :decode(build, _)) => path == build.path()
    (:build_output, :encode(_, options) | :apply(_, _, options)) => path == options.out.path()
    (:build_output, :update(_, options)) => path == options.out.path()
    (:patch_output, :update(_, options)) => path == options.patch.path()
    (:picture_folder, :decode(_, options)) => path == options.out.path()
    else => false
  }
}
