// What a PNG or a JPEG says of itself. Reading this first means that a picture which is far too
// large is refused for that, and never decoded.

pub table Format | content_type: Str {
  png            | "image/png"
  jpeg           | "image/jpeg"
}

// This many bytes tell a file's format, whatever it's called.
pub const signature_size = 8

pub fn format_of(file: [u8]) -> Format? {
  match file {
    [0x89, 'P', 'N', 'G', '\r', '\n', 0x1a, '\n', ..] => :png
    [0xff, 0xd8, 0xff, ..] => :jpeg
    else => none
  }
}

// The width and the height as they're stored, before any turning.
pub fn stored_size(file: [u8]) -> (Int, Int)? {
  claim never panics

  match try format_of(file) {
    :png if file.size >= 16 and file[12..16] == "IHDR" =>
      (Int(try file.be32(16)), Int(try file.be32(20)))
    :png => none
    :jpeg => jpeg_size(file)
  }
}

// A JPEG is a row of segments. Each begins with 0xff and a marker, and most then give their length.
fn jpeg_size(file: [u8]) -> (Int, Int)? {
  var at = 2
  while at < file.size - 1 {
    match (file[at], file[at + 1]) {
      (0xff, 0xc0..=0xc3 | 0xc5..=0xc7 | 0xc9..=0xcb | 0xcd..=0xcf) =>
        return (Int(try file.be16(at + 7)), Int(try file.be16(at + 5)))
      (0xff, 0x02..=0xcf | 0xda..=0xfe) => at += 2 + Int(try file.be16(at + 2))
      else => at += 1  // Decoders pass over padding and stray bytes too.
    }
  }

  none
}
