// Measures the notes that editors leave in a picture, which can go without changing how it looks.
// Color profiles and Exif aren't counted, since they set its colors and its orientation.

const png_signature: [u8] = [0x89, 'P', 'N', 'G', '\r', '\n', 0x1a, '\n']
const jpeg_signature: [u8] = [0xff, 0xd8]

// In a damaged file, this counts what comes before the damage.
pub fn removable_bytes(picture: [u8]) -> Int {
  claim 0 <= result <= picture.size

  if picture.starts_with(png_signature) { return in_png(picture) }
  if picture.starts_with(jpeg_signature) { in_jpeg(picture) } else { 0 }
}

// A chunk is a length, a name, its data and a checksum.
fn in_png(picture: [u8]) -> Int {
  var total = 0, at = png_signature.size
  while picture.be32(at) is some(length)
      and picture.slice(at, at + 12 + Int(length)) is some(chunk) {
    if chunk[4..8].utf8() is some("iTXt" | "tEXt" | "tIME" | "zTXt") { total += chunk.size }
    at += chunk.size
  }

  total
}

const start_of_scan = 0xffda
const exif_or_xmp = 0xffe1
const photoshop = 0xffed
const comment = 0xfffe

// A segment is a marker, and a length that counts itself. The pixels follow the start of the scan.
fn in_jpeg(picture: [u8]) -> Int {
  var total = 0, at = jpeg_signature.size
  while picture.be16(at) is some(marker) and marker >= 0xffc0 and marker != start_of_scan {
    length = Int(picture.be16(at + 2) else break)
    body = picture.slice(at + 4, at + 2 + length) else break
    is_xmp = marker == exif_or_xmp and body.starts_with("http://ns.adobe.com/")
    if is_xmp or marker == photoshop or marker == comment { total += 2 + length }
    at += 2 + length
  }

  total
}
