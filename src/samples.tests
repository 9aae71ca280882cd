// Builds for the tests of several modules.
import ./block { Block }
import ./build { Build }
import ./picture { Dimensions }

// With so few values, two generated builds often share names, sizes and halves of blocks.
pub type Few = Int where 0 <= it <= 2

pub data Sketch { is_wide: Bool, halves: [(Few, Few); 4] }

// Makes a build with a texture for each sketch that's present.
pub fn build_of(sketches: [Sketch?]) -> Build {
  var made = Build.new()
  for position, slot in sketches {
    sketch = slot else continue
    dimensions = Dimensions { width: if sketch.is_wide { 7 } else { 4 }, height: 5 }
    blocks = sketch.halves.map(((colors, indexes)) => {
      Block { colors: u64(colors), indexes: u64(indexes) }
    })

    made.add("texture{position.zero_pad(3)}", dimensions, blocks[..dimensions.block_count()])
  }

  made
}
