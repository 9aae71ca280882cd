// Sizes as they're written on the command line: a ByteCount for --budget, and a SectorSize
// for --pad.
import settings

pub data ByteCount { bytes: Int }

pub ByteCount is Shown {
  fn text(self) -> Text { "{@bytes}" }
}

pub ByteCount is FromText {
  misfit = "must be a size, such as 5000, 64KiB or 2MB"

  fn read(text: Str) -> ByteCount? {
    ByteCount { bytes: try settings.SizeBase.decimal.parse_size(text) }
  }
}

pub data BinarySize { bytes: Int }
pub type SectorSize = BinarySize where 1 <= it.bytes <= 16 << 20, "must be from 1 byte to 16MiB"

pub BinarySize is Shown {
  fn text(self) -> Text { "{@bytes}" }
}

pub BinarySize is FromText {
  misfit = "must be a size in bytes, KiB or MiB, such as 512 or 4KiB"

  // Whoever writes 4K may mean 4,000 or 4,096, so a unit that counts in thousands is refused.
  fn read(text: Str) -> BinarySize? {
    last = try text.lower_ascii().trim_suffix("b").bytes.last()
    if last.is_letter() and last != 'i' { return none }
    BinarySize { bytes: try settings.SizeBase.binary.parse_size(text) }
  }
}
