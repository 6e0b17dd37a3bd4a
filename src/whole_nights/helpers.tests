// The tests in this folder each take a whole night from its JSON to the plan that's printed.
import json
import ../allocator { allocate }
import ../night { Night }
import ../report { Report }

pub fn reported(night: Str) -> Report { Report(allocate(json.decode_strict<Night>(night))) }
