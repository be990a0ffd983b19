// What a test reads off a family or a band, as plain numbers to compare.
import ./rules/animal { Adult }
import ./rules/herd { Herd }

pub fn strengths(adults: [Adult]) -> List<Int> { adults.map(adult => Int(adult.strength)) }
pub fn leaders(family: Herd) -> List<Int> { family.bands().map(band => Int(band.leader())) }
