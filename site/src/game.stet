// The reserve that's being played, and the things that the ranger can do to it.
import storage
import ./rules/reserve { Reserve }
import ./rules/water { WaterPoint }

// A first visit gets weather of its own.
var first_seed = fresh_seed()

live saved = storage.slot("reserve", Reserve(@first_seed))

pub live now = @saved.value

fn fresh_seed() -> u32 { u32(Random.below(1_000_000)) }

pub fn advance() { @saved.change(it => it.advance()) }
pub fn toggle(point: WaterPoint) { @saved.change(it => it.toggle(point)) }
