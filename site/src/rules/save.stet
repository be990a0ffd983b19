// Reads a reserve from the browser's storage, where anything might have happened to it.
import json
import ./reserve { Reserve }

pub fn read(text: Str) -> Reserve? { json.try_decode<Reserve>(text) }
