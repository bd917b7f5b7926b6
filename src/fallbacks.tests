// Tests when a fallback is charged, because a browser may not take what comes before it.
import ./samples { banner_of, loaded, rectangle_at }

// Puts the light file, under this name and with this detail, ahead of the heavy one.
table Fallback | markup: Str {
  picture      | `<picture><source srcset=NAME DETAIL><img src=heavy></picture>`
  video        | `<video><source src=NAME DETAIL><source src=heavy></video>`
  audio        | `<audio><source src=NAME DETAIL><source src=heavy></audio>`
  srcset       | `<img srcset="NAME DETAIL" src=heavy>`
  image_set    | `<p style='mask:image-set("NAME" DETAIL, "heavy")'>`
  font         | `<style>@font-face{src:url(NAME) DETAIL, url(heavy)}</style>`
  preload      | `<link imagesrcset=NAME DETAIL href=heavy>`
}

fn reaches_heavy(source: Str, name: Str) -> Bool {
  sample = banner_of([("index.html", source)], [(name, 1), ("heavy", 9)])
  loaded(sample, rectangle_at(1)).words().has("heavy")
}

fn Fallback.is_charged(self, detail: Str, name: Str = "light") -> Bool {
  reaches_heavy(@markup.replace("NAME", name).replace("DETAIL", detail), name)
}

// What every current browser takes it as.
table Format | label: Str                                | taken_as: Fallback? {
  webp       | "image/webp"                              | :picture
  jxl        | "image/jxl"                               | none
  mp4        | "video/mp4"                               | :video
  h264       | "video/mp4; codecs=avc1.42E01E,mp4a.40.2" | :video
  hevc       | "video/mp4; codecs=hvc1"                  | none
  dolby      | "video/mp4; codecs=avc1.42E01E,ec-3"      | none
  mp3        | "audio/mpeg"                              | :video
  woff2      | "woff2"                                   | :font
  svg_font   | "svg"                                     | none
}

test "a fallback is charged unless every browser takes the format before it, in that place" {
  format = each(Format.all)
  (attribute, quoted) = ("type='{format.label}'", "\"{format.label}\"")
  expect Fallback.picture.is_charged(attribute) == (format.taken_as != :picture)
  expect Fallback.image_set.is_charged("type({quoted})") == (format.taken_as != :picture)
  expect Fallback.video.is_charged(attribute) == (format.taken_as != :video)
  expect Fallback.audio.is_charged(attribute) == (format.taken_as != :video)
  expect Fallback.font.is_charged("format({quoted})") == (format.taken_as != :font)
}

test "without a format, a video or a font goes by its name" {
  expect Fallback.video.is_charged("", "a.wmv") and not Fallback.video.is_charged("", "a.MP4")
  expect Fallback.font.is_charged("", "a.eot") and not Fallback.font.is_charged("", "a.ttf")
}

test "a fallback is charged if what's before it has a mistake" {
  expect Fallback.srcset.is_charged(
    each("1X", "+1x", "1x high", "1x 9h", "9h", "9w 0h", "9w 9h 9h")
  )
  expect Fallback.font.is_charged(
    each("typo", "format(woff2) tech(incremental)", "format(woff2, x)")
  )
  expect Fallback.preload.is_charged(
    each("rel=preload as=font", "rel=prefetch as=image media=print")
  )
  source = each(
    `<video><source src=""><source src=heavy>`,
    `<video><p><source src=light></p><source src=heavy>`,
    `<div><picture><source srcset=light></div><img src=heavy>`,
  )
  expect reaches_heavy(source, "light")
}
