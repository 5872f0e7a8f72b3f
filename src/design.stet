// A label's design, as its JSON file gives it. It's in millimeters, and knows of no printer.
import json { Json }
import ./printer { Length }

pub data Design { width: Length, height: Length }

pub Design is Json

pub fn Design.parse(source: [u8]) -> Design { json.decode_strict<Design>(source) }
