import random
import ./tests/samples { any_artwork, any_stack, between }

test "bending again at the safe strength reports no fold" (seed: u32) {
  var rng = random.new(seed)
  options = Options { strength: between(edit rng, 0.5, 3.0), grid_cells: rng.below(33) }
  expect bend_again_safely(any_artwork(edit rng), any_stack(edit rng), options)
}
