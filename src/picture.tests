import codec
import ./fixtures { noted_png }

fn segment(marker: u8, body: [u8]) -> List<u8> {
  var bytes: List<u8> = [0xff, marker]
  bytes.put_be16(u16(body.size + 2))
  bytes + body
}

// Its pixels have an escaped 0xff and a restart marker in them.
fn scan() -> List<u8> {
  segment(start_of_scan, [1, 2]) + [7, 0xff, 0, 8, 0xff, 0xd3, 9]
}

fn jpeg(notes: [u8], trailer: [u8] = []) -> List<u8> {
  concat([
    jpeg_start,
    segment(0xe0, "JFIF"),
    notes,
    segment(0xdb, [5]),
    scan(),
    scan(),
    [0xff, 0xd9],
    trailer,
  ])
}

// Little-endian, with the camera's make and then an orientation of 6.
fn phones_exif() -> List<u8> {
  tiff = codec.from_hex(
    "49492a00080000000200" + "0f0102000400000041424300" + "120103000100000006000000"
  ) else never
  segment(exif_marker, concat([exif_start, tiff, "home"]))
}

test "a PNG loses its notes, and nothing else" {
  png = noted_png()
  expect without_metadata(png + "more".bytes) == png[..33] + png[55..]
}

test "a JPEG loses its notes and whatever follows it, but stays the right way up" {
  notes = concat([
    phones_exif(),
    segment(0xfe, "home"),
    segment(exif_marker, "XMP home"),
    segment(0xe2, "MPF"),
  ])
  expect without_metadata(jpeg(notes, trailer: "home")) == jpeg(exif_with(6))
  expect without_metadata(jpeg(exif_with(6))) == jpeg(exif_with(6))

  colors = segment(0xe2, "ICC_PROFILE")
  expect without_metadata(jpeg(colors)) == jpeg(colors)
}

test "a file that's cut short is refused" {
  for whole in [noted_png(), jpeg(phones_exif())] {
    for size in 0..whole.size { expect without_metadata(whole[..size]) is none }
  }
}

test "no damage to a file causes a panic" (changes: List<(u8, u8)>) {
  var file = each(noted_png(), jpeg(phones_exif()))
  for (at, byte) in changes { file[Int(at) % file.size] = byte }
  _ = without_metadata(file)
}

test "a JPEG may have padding before a restart marker" {
  pixels: List<u8> = [7, 0xff, 0xff, 0xd0, 8]
  file = concat([jpeg_start, segment(start_of_scan, [1, 2]), pixels, [0xff, 0xd9]])
  expect without_metadata(file) == file
}

// What can come among a scan's pixels. A restart marker has a number, and may have padding first.
type Piece = byte(u8) | restart(number: u8, padding: u8)
data Scan { pieces: List<Piece>, padding_after: u8, has_note_after: Bool }

fn padding(drawn: u8) -> List<u8> { List.filled(Int(drawn % 3), u8(0xff)) }

fn written(piece: Piece) -> List<u8> {
  match piece {
    :byte(0xff) => [0xff, 0]
    :byte(value) => [value]
    :restart(number, drawn) => concat([padding(drawn), [0xff, 0xd0 + number % 8]])
  }
}

test "any well-formed scans are kept whole, and the notes between them go" (scans: List<Scan>) {
  var file: List<u8> = jpeg_start, expected: List<u8> = jpeg_start
  for drawn in scans {
    whole = segment(start_of_scan, [1, 2]) + drawn.pieces.flat_map(piece => written(piece))
    expected.extend(whole)
    file.extend(whole + padding(drawn.padding_after))
    if drawn.has_note_after { file.extend(segment(0xfe, "home")) }
  }

  end: List<u8> = [0xff, end_of_image]
  expect without_metadata(file + end) == expected + end
}

test "a PNG stays the right way up" {
  // This eXIf chunk only has an orientation of 6, which is a quarter turn.
  turn = codec.from_hex(
    "0000001a655849664d4d002a00000008000101120003000000010006000000000000d6674b69"
  ) else never
  png = noted_png()
  expect without_metadata(concat([png[..33], turn, png[33..]]))
    == concat([png[..33], turn, png[55..]])
}

type Turn = u16 where 1 <= it <= 8

// Has the orientation among some other entries, and then a location.
fn tiff_with(turn: Turn, is_big_endian: Bool, others: Int = 0) -> List<u8> {
  var tiff: List<u8> = if is_big_endian {
    "MM\0*\0\0\0\u{8}".bytes
  } else {
    "II*\0\u{8}\0\0\0".bytes
  }

  var numbers: List<u16> = [u16(others + 1)]
  for _ in 0..others { numbers.extend([0x010f, 2, 0, 0, 0, 0]) }
  numbers.extend([0x0112, 3])
  numbers.extend(if is_big_endian { [0, 1, turn, 0] } else { [1, 0, turn, 0] })
  for n in numbers {
    if is_big_endian { tiff.put_be16(n) } else { tiff.put_le16(n) }
  }

  concat([tiff, "home"])
}

test "in each format, all that's left of any Exif is which way up it is" (turn: Turn) {
  tiff = tiff_with(turn, each(true, false), others: each(0, 1, 5))
  var chunk = List<u8>()
  chunk.put_be32(u32(tiff.size))
  chunk.extend(concat(["eXIf", tiff, "sum?"]))
  png = concat([noted_png()[..33], chunk, noted_png()[33..]])

  for file in [jpeg(segment(exif_marker, concat([exif_start, tiff]))), png] {
    kept = without_metadata(file) else panic("it's a whole picture")
    expect kept.contains([0x01, 0x12, 0, 3, 0, 0, 0, 1, 0, u8(turn)])
    expect not kept.contains("home") and without_metadata(kept) == kept
  }
}
