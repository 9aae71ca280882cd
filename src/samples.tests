// Builds and surveys for the tests of several modules.
import ./block { Block }
import ./budget { OverBudget }
import ./build { Build }
import ./candidates { Standard }
import ./model { Art }
import ./picture { Dimensions, Picture }
import ./survey { Survey }
import ./update

// With so few values, two generated builds often share names, sizes and halves of blocks.
pub type Few = Int where 0 <= it <= 2

pub data Sketch { is_wide: Bool, halves: [(Few, Few); 4] }

// Makes a build with a texture for each sketch that's present.
pub fn build_of(sketches: [Sketch?]) -> Build {
  var made = Build.new()
  for position, slot in sketches {
    sketch = slot else continue
    dimensions = Dimensions { width: if sketch.is_wide { 7 } else { 4 }, height: 5 }
    blocks = sketch.halves.map(((colors, indexes)) => {
      Block { colors: u64(colors), indexes: u64(indexes) }
    })

    made.add("texture{position.zero_pad(3)}", dimensions, blocks[..dimensions.block_count()])
  }

  made
}

// A budget that's no object.
pub const plenty = 1_000_000

pub fn survey_of(
  installed: Build,
  folder: [Art],
  standard: Standard,
  borrows: Bool = false,
) -> Survey {
  from installed

  var survey = Survey(installed, standard, borrows)
  for art in folder {
    artwork = Picture { dimensions: art.dimensions(), depth: art.depth, samples: art.samples }
    survey.add(art.name, artwork)
  }

  survey
}

// The least budget that will do, by the update's own account.
pub fn smallest_budget(survey: Survey) -> Int {
  _ = update.release(survey, 0) catch OverBudget(refusal) { return refusal.needed }
  panic("no patch is empty")
}
