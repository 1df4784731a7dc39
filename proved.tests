import random
import ./tests/samples { any_artwork, between }
import ./tests/stacks { any_mixed_stack }

test "bending again at the safe strength reports no fold" (seed: u32) {
  var rng = random.new(seed)
  options = Options { strength: between(edit rng, 0.5, 3.0), grid_cells: rng.below(33) }
  expect bend_again_safely(any_artwork(edit rng), any_mixed_stack(edit rng), options)
}
