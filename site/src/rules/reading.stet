// Reads the logbook from the text that's stored.
import json
import ./logbook { Logbook }

pub fn read_logbook(text: Str) -> Logbook? { json.try_decode<Logbook>(text) }
