// For the tests that draw their cases from a seed.
import random

pub fn pick<T: Copy>(edit dice: random.Rng, options: [T]) -> T {
  copy options[dice.below(options.size)]
}
