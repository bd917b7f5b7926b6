fn chunk(name: Str, body: Str) -> List<u8> {
  concat([u32(body.size).be_bytes(), name, body, "sum!"])
}

fn segment(marker: u16, body: Str) -> List<u8> {
  concat([marker.be_bytes(), u16(body.size + 2).be_bytes(), body])
}

fn png() -> List<u8> {
  concat([
    png_signature,
    chunk("iCCP", "profile"),
    chunk("tEXt", "12345678"),
    chunk("IDAT", "tEXt"),
    chunk("iTXt", ""),
    chunk("IEND", ""),
  ])
}

fn jpeg() -> List<u8> {
  concat([
    jpeg_signature,
    segment(0xffe1, "Exif"),
    segment(0xffe1, "http://ns.adobe.com/"),
    segment(0xffe2, "ICC_PROFILE"),
    segment(0xffed, "12"),
    segment(0xfffe, "1"),
    segment(0xffda, ""),
    segment(0xfffe, "pixels that look like a comment"),
  ])
}

test "notes are counted, and pixels, profiles and Exif aren't" {
  expect removable_bytes(png()) == 20 + 12
  expect removable_bytes(jpeg()) == 24 + 6 + 5
  expect removable_bytes("GIF89a") == 0
}

test "a note that's cut off isn't counted" {
  expect removable_bytes(png()[..8 + 19 + 19]) == 0
  expect removable_bytes(jpeg()[..2 + 8 + 23]) == 0
}
