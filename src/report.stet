// What the update command tells the release team.
import ./build { Build }
import ./quality
import ./update { OutOfReach, Outcome, Release }

pub fn of_release(release: Release, previous: Build, budget: Int) -> List<Text> {
  var lines = release.outcomes.map(describe)
  names = Set.of(release.outcomes.map(outcome => outcome.name))
  for texture in previous.textures {
    if not names.has(texture.name) { lines.push("{texture.name}: removed") }
  }

  lines.push("patch: {release.patch.size} of {budget} bytes")
  lines
}

fn describe(outcome: Outcome) -> Text {
  origin = if outcome.lender is some(name) { "from {name}; " } else { "" }
  choices = "{origin}{outcome.kept} kept, {outcome.halves} half, {outcome.fresh} fresh"
  var line =
    "{outcome.name}: {if outcome.is_new { "new" } else { choices }}; {outcome.quality.text()}"
  if outcome.below_floor > 0 { line.add("; {outcome.below_floor} below the floor") }
  line
}

pub fn over_budget(needed: Int, budget: Int) -> Text {
  "the quality floor doesn't fit the budget: it needs {needed} bytes, and the budget is {budget}"
}

pub fn out_of_reach(refusal: OutOfReach) -> Text {
  (x, y) = refusal.best.worst_corner
  "{refusal.block_count.with_noun("block", "blocks")} can't reach the quality floor on any budget. "
    + "The worst is in {refusal.texture} at {x},{y}, with {quality.format(refusal.best.worst_block)}. "
    + "Lower --floor, or pass --allow-busy"
}
