// Inputs for tests to generate.

import random { Rng }

// Each order of magnitude is as likely as any other.
pub fn any_size(edit rng: Rng, low: Int, high: Int) -> Int {
  (F64(low) * (F64(high) / F64(low)).pow(rng.float())).to_int_clamped(low, high)
}
