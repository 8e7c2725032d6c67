// Reads a PNG as a canvas writes it, so that a test can look at the file that was downloaded.
import cursor/low_bits

// `bytes` has the rows one after another, with red, green, blue and alpha for each pixel.
pub data Bitmap { width: Int, height: Int, bytes: List<u8> }

pub fn Bitmap.channel(self, x: Int, y: Int, channel: Int) -> Int {
  @bytes[4 * (y * @width + x) + channel]
}

pub fn read_png(file: [u8]) -> Bitmap {
  if file[24..29] != [8, 6, 0, 0, 0] { panic("this only reads 8-bit RGBA that isn't interlaced") }
  var packed = List<u8>(), at = 8
  while at < file.size {
    size = number_at(file, at)
    if file[at + 4..at + 8] == "IDAT" { packed.extend(file[at + 8..at + 8 + size]) }
    at += size + 12
  }

  filtered = inflate(packed[2..]) catch _ { panic("the PNG is cut short") }
  width = number_at(file, 16)
  Bitmap { width, height: number_at(file, 20), bytes: unfilter(filtered, 4 * width) }
}

fn number_at(file: [u8], at: Int) -> Int { file.be32(at) else panic("the PNG is cut short") }

// Each row starts with a byte that says what its bytes are differences from.
fn unfilter(filtered: [u8], row_size: Int) -> List<u8> {
  var bytes = List<u8>()
  for row in filtered.chunks(row_size + 1) {
    has_above = not bytes.is_empty()
    for at, difference in row[1..] {
      left: Int = if at >= 4 { bytes[bytes.size - 4] } else { 0 }
      above: Int = if has_above { bytes[bytes.size - row_size] } else { 0 }
      corner: Int = if has_above and at >= 4 { bytes[bytes.size - row_size - 4] } else { 0 }
      bytes.push(u8.wrap(Int(difference) + predicted(row[0], left, above, corner)))
    }
  }

  bytes
}

fn predicted(filter: u8, left: Int, above: Int, corner: Int) -> Int {
  match filter {
    0 => 0
    1 => left
    2 => above
    3 => (left + above) / 2
    else => [left, above, corner].min_by(it => (left + above - corner - it).abs())
      else panic("there are three")
  }
}

// DEFLATE, from RFC 1951.
fn inflate(packed: [u8]) -> List<u8> {
  var bits = low_bits.reader(packed), bytes = List<u8>()
  loop {
    is_last = bits.unsigned(1) == 1
    match bits.unsigned(2) {
      0 => {
        while bits.position % 8 != 0 { _ = bits.unsigned(1) }
        size = bits.unsigned(32) & 0xffff
        for _ in 0..size { bytes.push(u8(bits.unsigned(8))) }
      }
      1 => {
        lengths = List.filled(144, 8) + List.filled(112, 9) + List.filled(24, 7) + List.filled(8, 8)
        read_block(edit bits, Code(lengths), Code(List.filled(30, 5)), edit bytes)
      }
      2 => {
        (literals, distances) = read_codes(edit bits)
        read_block(edit bits, literals, distances, edit bytes)
      }
      else => panic("there are only three kinds of block")
    }

    if is_last { return bytes }
  }
}

fn read_block(edit bits: low_bits.Reader, literals: Code, distances: Code, edit bytes: List<u8>) {
  loop {
    symbol = literals.next(edit bits)
    if symbol == 256 { return }
    if symbol < 256 {
      bytes.push(u8(symbol))
    } else {
      length = if symbol == 285 { 258 } else { 3 + widened(edit bits, symbol - 257, 4) }
      distance_symbol = distances.next(edit bits)
      distance = 1 + widened(edit bits, distance_symbol, 2)
      for _ in 0..length { bytes.push(bytes[bytes.size - distance]) }
    }
  }
}

// Each `group` of symbols is followed by one more bit than the group before it.
fn widened(edit bits: low_bits.Reader, symbol: Int, group: Int) -> Int {
  if symbol < 2 * group { return symbol }
  extra = symbol / group - 1
  ((group + symbol % group) << extra) + Int(bits.unsigned(extra))
}

const length_order = [16, 17, 18, 0, 8, 7, 9, 6, 10, 5, 11, 4, 12, 3, 13, 2, 14, 1, 15]

fn read_codes(edit bits: low_bits.Reader) -> (Code, Code) {
  literals = 257 + Int(bits.unsigned(5))
  distances = 1 + Int(bits.unsigned(5))
  given = 4 + Int(bits.unsigned(4))
  var short = List.filled(length_order.size, 0), lengths = List<Int>()
  for symbol in length_order[..given] { short[symbol] = Int(bits.unsigned(3)) }
  code = Code(short)
  while lengths.size < literals + distances {
    match code.next(edit bits) {
      16 => lengths.grow_by(3 + Int(bits.unsigned(2)), lengths[lengths.size - 1])
      17 => lengths.grow_by(3 + Int(bits.unsigned(3)), 0)
      18 => lengths.grow_by(11 + Int(bits.unsigned(7)), 0)
      length => lengths.push(length)
    }
  }

  (Code(lengths[..literals]), Code(lengths[literals..]))
}

// A Huffman code, as the symbols that are one bit long, then those that are two, and so on.
type Code { by_length: List<List<Int>> }

fn Code.new(lengths: [Int]) -> Code {
  var by_length = List.filled(15, List<Int>())
  for symbol, length in lengths {
    if length > 0 { by_length[length - 1].push(symbol) }
  }

  Code { by_length }
}

fn Code.next(self, edit bits: low_bits.Reader) -> Int {
  var at = 0
  for symbols in @by_length {
    at = 2 * at + Int(bits.unsigned(1))
    if at < symbols.size { return symbols[at] }
    at -= symbols.size
  }

  panic("these bits aren't in the code")
}
