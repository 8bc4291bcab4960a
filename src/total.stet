// The permanent total, and the arithmetic of reading and folding writers' files.
import json { Json }
import ./tally { Tally }

pub type Total { pub readonly tally: Tally = Tally() }

pub Total is Json { is_saved = true }

pub fn Total.new() -> Total { Total {} }
