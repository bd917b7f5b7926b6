import json { Json }

// What a referenced file is used as. Publishers forbid content by these names.
pub table Kind | plural: Str {
  frame        | "nested frames"
  stylesheet   | "stylesheet files"
  script       | "scripts"
  picture      | "pictures"
  font         | "fonts"
  video        | "video"
  audio        | "audio"
  other        | "other files"
}

pub Kind is Json
