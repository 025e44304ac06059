// Seeded numbers in the forms that growing and painting need.
import random { Rng }

pub fn between(edit rng: Rng, low: F64, high: F64) -> F64 { low + (high - low) * rng.float() }

pub fn jitter(edit rng: Rng, most: F64) -> F64 { between(edit rng, -most, most) }
