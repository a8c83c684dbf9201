// Voyages for the tests to start from.
import ./voyage { Voyage }

pub const storm_json: [u8] = embed "../examples/storm.json"

pub fn storm() -> Voyage { Voyage.from_json(storm_json) }
