// What the tests of several modules start from.
import json
import time { Date }
import ./instrument { Instrument }

// One sample, 12 items and runs of 3. Ages 5 and 6 start at item 4, and ages 7 and 8 at item 6.
pub const opposites_json: Str = embed "../examples/opposites.json"

pub fn opposites() -> Instrument { json.decode<Instrument>(opposites_json) }

pub fn day(text: Str) -> Date { Date.parse(text) else panic("that isn't a date") }
