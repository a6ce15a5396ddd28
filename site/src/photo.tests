// Reads the PNG files that a canvas saves, which have 8 bits for each of four channels and aren't
// interlaced. It's slow and plain, and checks no sums.
import test_tabs { TestColor }

pub data Photo { width: Int, height: Int, pixels: List<u8> }

pub fn Photo.new(file: [u8]) -> Photo {
  expect file[1..4] == "PNG".bytes and file[24..29] == [8, 6, 0, 0, 0]
  var packed = List<u8>(), at = 8
  while at < file.size {
    size = number_at(file, at)
    if file[at + 4..at + 8] == "IDAT".bytes { packed.extend(file[at + 8..at + 8 + size]) }
    at += size + 12
  }

  (width, height) = (number_at(file, 16), number_at(file, 20))
  Photo { width, height, pixels: unfiltered(inflated(packed[2..]), width * 4) }
}

pub fn Photo.color_at(self, x: Int, y: Int) -> TestColor {
  bytes = @pixels[(y * @width + x) * 4..]
  TestColor { r: bytes[0], g: bytes[1], b: bytes[2], a: bytes[3] }
}

fn number_at(file: [u8], at: Int) -> Int { file.be32(at) else panic("the file is cut short") }

// Each row begins with the way that its bytes were guessed from those to their left and above.
fn unfiltered(rows: [u8], stride: Int) -> List<u8> {
  var pixels = List<u8>()
  for row in rows.chunks(stride + 1) {
    for column, byte in row[1..] {
      at = pixels.size
      left: Int = if column >= 4 { pixels[at - 4] } else { 0 }
      above: Int = if at >= stride { pixels[at - stride] } else { 0 }
      corner: Int = if column >= 4 and at >= stride { pixels[at - stride - 4] } else { 0 }
      nearest = [left, above, corner].min_by(it => (left + above - corner - it).abs())
      guesses = [0, left, above, (left + above) / 2, nearest else panic("there are three")]
      pixels.push(u8.wrap(guesses[row[0]] + byte))
    }
  }

  pixels
}

// The rest is Deflate, from RFC 1951.
data Bits { bytes: List<u8>, at: Int = 0 }

fn Bits.next(edit self, count: Int) -> Int {
  var value = 0
  for place in 0..count {
    value += ((Int(@bytes[@at / 8]) >> (@at % 8)) & 1) << place
    @at += 1
  }

  value
}

// The symbols that have each length of code, from 1 to 15 bits.
type Code = List<List<Int>>

fn code_of(lengths: [Int]) -> Code {
  symbols = List.filled_by(lengths.size, symbol => Int(symbol))
  List.filled_by(15, i => symbols.filter(symbol => lengths[symbol] == i + 1))
}

fn Bits.symbol(edit self, code: Code) -> Int {
  var offset = 0
  for symbols in code {
    offset = offset * 2 + @next(1)
    if offset < symbols.size { return symbols[offset] }
    offset -= symbols.size
  }

  panic("no symbol has this code")
}

// A block's codes for bytes and lengths, and for distances.
fn Bits.codes(edit self) -> (Code, Code) {
  (literals, distances, given) = (@next(5) + 257, @next(5) + 1, @next(4) + 4)
  var lengths = List.filled(19, 0)
  for symbol in [16, 17, 18, 0, 8, 7, 9, 6, 10, 5, 11, 4, 12, 3, 13, 2, 14, 1, 15][..given] {
    lengths[symbol] = @next(3)
  }

  code = code_of(lengths)
  lengths.clear()
  while lengths.size < literals + distances {
    (count, length) = match @symbol(code) {
      16 => (3 + @next(2), lengths[lengths.size - 1])
      17 => (3 + @next(3), 0)
      18 => (11 + @next(7), 0)
      other => (1, other)
    }

    lengths.grow_by(count, length)
  }

  (code_of(lengths[..literals]), code_of(lengths[literals..]))
}

// Lengths and distances come in groups, each of which takes one more bit than the last.
fn Bits.amount(edit self, symbol: Int, group: Int) -> Int {
  extra = max(symbol / group - 1, 0)
  ((symbol - extra * group) << extra) + @next(extra)
}

fn inflated(packed: [u8]) -> List<u8> {
  var bits = Bits { bytes: packed }, bytes = List<u8>(), is_last = false
  while not is_last {
    is_last = bits.next(1) == 1
    (literals, distances) = match bits.next(2) {
      0 => {
        bits.at = bits.at.ceil_div(8) * 8
        (size, _) = (bits.next(16), bits.next(16))
        for _ in 0..size { bytes.push(u8(bits.next(8))) }
        continue
      }
      1 => (code_of([8; 144] + [9; 112] + [7; 24] + [8; 8]), code_of([5; 30]))
      2 => bits.codes()
      else => panic("there are only three kinds of block")
    }

    loop {
      symbol = bits.symbol(literals)
      if symbol == 256 { break }
      if symbol < 256 {
        bytes.push(u8(symbol))
        continue
      }

      length = if symbol == 285 { 258 } else { 3 + bits.amount(symbol - 257, 4) }
      distance = 1 + bits.amount(bits.symbol(distances), 2)
      for _ in 0..length { bytes.push(bytes[bytes.size - distance]) }
    }
  }

  bytes
}
