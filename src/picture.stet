// Removes what a camera or an editor has noted in a picture's file. A phone notes where each photo
// was taken, and for a leaf in private hands that's the owner's home. The pixels aren't touched.
import crc

const jpeg_start: [u8] = [0xff, 0xd8]
const png_start: [u8] = [0x89, 'P', 'N', 'G', 0x0d, 0x0a, 0x1a, 0x0a]

// Returns none unless the file is a whole JPEG or PNG.
pub fn without_metadata(file: [u8]) -> List<u8>? {
  if file.starts_with(jpeg_start) { return clean_jpeg(file) }
  if file.starts_with(png_start) { return clean_png(file) }
  none
}

// ## PNG

// These hold the pixels and their colors.
const png_chunks: [Str] = ["IHDR", "PLTE", "IDAT", "IEND", "tRNS", "gAMA", "cHRM", "sRGB", "iCCP"]

// A chunk has its length, its type, that many bytes, and a checksum.
fn clean_png(file: [u8]) -> List<u8>? {
  var kept: List<u8> = png_start, at = png_start.size
  loop {
    end = at + 12 + Int(try file.be32(at))
    if end > file.size { return none }
    kind = try file[at + 4..at + 8].utf8()
    if png_chunks.has(kind) { kept.extend(file[at..end]) }
    if kind == "eXIf" and orientation(file[at + 8..end - 4]) is some(turn) {
      kept.extend(chunk_with(turn))
    }

    if kind == "IEND" { return kept }
    at = end
  }
}

// Returns an Exif chunk that has nothing else in it.
fn chunk_with(turn: u16) -> List<u8> {
  var chunk: List<u8> = concat([[0, 0, 0, 26], "eXIf", directory_with(turn)])
  chunk.put_be32(crc.crc32(0, chunk[4..]))
  chunk
}

// ## JPEG

const start_of_scan = 0xda
const end_of_image = 0xd9
const exif_marker = 0xe1
const exif_start: [u8] = ['E', 'x', 'i', 'f', 0, 0]

// A segment has 0xff, a marker, and a length that counts itself. Whatever follows the image is
// dropped, since a phone may put a video there, with a location of its own.
fn clean_jpeg(file: [u8]) -> List<u8>? {
  var kept: List<u8> = jpeg_start, at = jpeg_start.size
  loop {
    if file.get(at) != 0xff { return none }
    marker = try file.get(at + 1)
    if marker == 0xff {  // This is padding.
      at += 1
      continue
    }

    if marker == end_of_image { return kept + file[at..at + 2] }
    var end = at + 2 + Int(try file.be16(at + 2))
    if end < at + 4 or end > file.size { return none }
    body = file[at + 4..end]
    if marker == start_of_scan { end = try end_of_scan(file, end) }
    if is_needed(marker, body) { kept.extend(file[at..end]) }
    if marker == exif_marker
        and body.strip_prefix(exif_start) is some(tiff)
        and orientation(tiff) is some(turn) {
      kept.extend(exif_with(turn))
    }

    at = end
  }
}

// Of the segments that applications and people can add, only those about color are needed.
fn is_needed(marker: u8, body: [u8]) -> Bool {
  match marker {
    0xe0 => body.starts_with("JFIF")
    0xe2 => body.starts_with("ICC_PROFILE")
    0xee => body.starts_with("Adobe")
    0xe1 | 0xe3..=0xed | 0xef | 0xfe => false
    else => true
  }
}

// Among the pixels, 0xff is only followed by a zero or a restart marker, perhaps after more 0xff as
// padding.
fn end_of_scan(file: [u8], from: Size) -> Size? {
  var end = from
  for at in from..file.size {
    if file[at] == 0xff { continue }
    if at > end and file[at] is not (0 | 0xd0..=0xd7) { return end }
    end = at + 1
  }

  none
}

// Returns an Exif segment that has nothing else in it.
fn exif_with(turn: u16) -> List<u8> {
  concat([[0xff, exif_marker, 0, 34], exif_start, directory_with(turn)])
}

// ## Exif

const orientation_tag = 0x0112

// Exif also says which way up the camera was, and without that a photo may be shown on its side.
fn orientation(tiff: [u8]) -> u16? {
  is_big_endian = tiff.starts_with("MM")
  directory = Int(try if is_big_endian { tiff.be32(4) } else { tiff.le32(4) })
  for i in 0..Int(try read_u16(tiff, directory, is_big_endian)) {
    entry = directory + 2 + 12 * i
    tag = try read_u16(tiff, entry, is_big_endian)
    if tag == orientation_tag { return read_u16(tiff, entry + 8, is_big_endian) }
  }

  none
}

fn read_u16(bytes: [u8], at: Int, is_big_endian: Bool) -> u16? {
  if is_big_endian { bytes.be16(at) } else { bytes.le16(at) }
}

fn directory_with(turn: u16) -> List<u8> {
  var tiff: List<u8> = ['M', 'M', 0, 42, 0, 0, 0, 8, 0, 1]  // The header, and a count of one entry.
  tiff.put_be16(orientation_tag)
  tiff.extend([0, 3, 0, 0, 0, 1])  // Its value is one 16-bit number.
  tiff.put_be16(turn)
  tiff.grow_by(6, 0)  // That's padded, and no directory follows.
  tiff
}
