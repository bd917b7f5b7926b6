import json { Json }

// What a referenced file is used as. Publishers forbid content by these names.
pub table Kind | plural: Str {
  frame        | "nested frames"
  stylesheet   | "stylesheet files"
  script       | "scripts"
  picture      | "pictures"
  font         | "fonts"
  video        | "video"
  audio        | "audio"
  other        | "other files"
}

pub Kind is Json

// For what a script names or an outside address loads, where no tag says how it's used.
pub table by_extension(extension: Str) -> Kind {
  "htm" or "html" or "xhtml" => :frame
  "css"                      => :stylesheet
  "cjs" or "js" or "mjs"     => :script
  "apng" or "avif" or "bmp" or "gif" or "heic" or "ico" or "jfif" => :picture
  "jpeg" or "jpg" or "jxl" or "png" or "svg" or "svgz" or "webp" => :picture
  "eot" or "otf" or "ttc" or "ttf" or "woff" or "woff2" => :font
  "avi" or "m4v" or "mkv" or "mov" or "mp4" or "mpeg" or "mpg" => :video
  "ogv" or "webm" or "wmv"   => :video
  "aac" or "flac" or "m4a" or "mp3" or "oga" or "ogg" or "opus" => :audio
  "wav" or "weba"            => :audio
  else                       => :other
}
