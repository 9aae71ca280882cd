// What the update command tells the release team.
import ./build { Build }
import ./outcome { OutOfReach, Outcome }
import ./quality
import ./shipment { Tally }
import ./update { Release }

pub fn of_release(release: Release, previous: Build, budget: Int) -> List<Text> {
  var lines = release.outcomes.map(made => describe(made, previous))
  names = Set.of(release.outcomes.map(made => made.name))
  for texture in previous.textures {
    if not names.has(texture.name) { lines.push("{texture.name}: removed") }
  }

  lines.push("patch: {release.patch.size} of {budget} bytes")
  lines
}

fn describe(made: Outcome, previous: Build) -> Text {
  fate = match made.fate {
    :edited(tally) => counts(tally)
    :borrowed(lender, tally) => "from {previous.textures[lender].name}; {counts(tally)}"
    :sent_whole => "new"
  }

  var line = "{made.name}: {fate}; {made.quality.text()}"
  if made.below_floor > 0 { line.add("; {made.below_floor} below the floor") }
  line
}

fn counts(tally: Tally) -> Text {
  "{tally.kept} kept, {tally.halves} half, {tally.fresh} fresh"
}

pub fn over_budget(needed: Int, budget: Int) -> Text {
  "the quality floor doesn't fit the budget: it needs {needed} bytes, and the budget is {budget}"
}

pub fn out_of_reach(refusal: OutOfReach) -> Text {
  (x, y) = refusal.best.worst_corner
  "{refusal.block_count.with_noun("block", "blocks")} can't reach the quality floor on any budget. "
    + "The worst is in {refusal.texture} at {x},{y}, with {quality.format(refusal.best.worst_block)}. "
    + "Lower --floor, or pass --allow-busy"
}
