// Helpers that the tests share.

import json { Tree }

pub fn tree(source: Str) -> Tree { Tree.read_json(source) else panic("a test's JSON is valid") }
