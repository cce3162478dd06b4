import random
import ./arms { Corners }
import ./model
import ./samples { Recipe }

test "the count after a change of any lines is what the algebra says" (recipe: Recipe, seed: u64) {
  sample = recipe.framework()
  tracing = strands.trace(sample.lines, Corners.of(sample))
  var rng = random.new(seed)
  for share in [0.0, 0.1, 0.3, 0.6, 1.0] {
    lines = List.filled_by(sample.lines.size, line => Size(line)).filter(_ => rng.chance(share))
    for kind in Kind.all {
      var changed = copy sample
      for line in lines { changed.lines[line].kind = kind }
      change = Change { lines, kind }
      expect count_after(sample.lines, Corners.of(sample), tracing, change)
        == model.strand_count(changed)
      expect may_lower(tracing, change) or model.strand_count(changed) >= tracing.strands.size
    }
  }
}
