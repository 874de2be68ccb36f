// JSON Pointers (RFC 6901), by which a mapping names a part of a message.
must only panic explicitly

import json { Tree }

pub type Pointer = Text
  where is_pointer(it), "must be a JSON Pointer of up to 256 bytes, such as /data/email"

fn is_pointer(text: Str) -> Bool {
  has_only_escapes = text.count("~") == text.count("~0") + text.count("~1")
  text.size <= 256 and text.starts_with("/") and has_only_escapes
}

// Returns none if the message has nothing there. A null counts as something.
pub fn find(message: Tree, pointer: Pointer) -> read Tree? {
  find_below(message, pointer.trim_prefix("/"))
}

fn find_below(parent: Tree, steps: Str) -> read Tree? {
  claim terminates

  (step, rest) = steps.cut('/')
  found = try child(parent, step.replace("~1", "/").replace("~0", "~"))

  // allow(deep-input): a pointer has at most 256 steps.
  if rest is some(more) { find_below(found, more) } else { found }
}

fn child(parent: Tree, name: Str) -> read Tree? {
  :list(items) = parent else return parent.get(name)
  index = try name.to_int()
  if "{index}" == name { items.get(index) } else { none }  // "01" and "+1" aren't indexes.
}
