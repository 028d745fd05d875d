// Prints text from a store, which anyone may have written, so that it can't start a line of its own
// or control a terminal.

import error
import json
import system

pub fn escaped(text: Str) -> Text { error.printable(text, system.no_limit) }

pub fn quoted(text: Str) -> Text { escaped(json.quote(text)) }
