import random { Rng }

// A number from `low` up to `high`, with each as likely as any other.
pub fn roll(edit rng: Rng, low: F64, high: F64) -> F64 { low + (high - low) * rng.float() }

pub fn new_seed() -> u32 { u32(Random.below(1 << 32)) }
