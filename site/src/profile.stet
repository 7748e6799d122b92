// Everything that's saved about a reader.
import json { Json }
import ./rules/ticks { Ticks }

pub data Profile { ticks: Ticks = Ticks {} }
pub Profile is Json
