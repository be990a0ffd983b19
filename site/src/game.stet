// The reserve that's being played, and the things that the ranger can do to it.
import ./rules/reserve { Reserve }

pub var now = Reserve(fresh_seed())

fn fresh_seed() -> u32 { u32(Random.below(1_000_000)) }

pub fn advance() { @now.advance() }
