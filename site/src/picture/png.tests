// Reads the PNG files that a browser's canvas writes, so that a test can look at their pixels.
import cursor/low_bits { Reader }

pub type Rgb = [Int; 3]

// Each row is a byte that names its filter, and then four bytes for each pixel.
pub type Picture { pub readonly width: Int, pub readonly height: Int, rows: List<u8> }

pub fn Picture.color_at(self, x: Int, y: Int) -> Rgb {
  at = y * (1 + 4 * @width) + 1 + 4 * x
  expect @rows[at + 3] == 255
  [Int(@rows[at]), Int(@rows[at + 1]), Int(@rows[at + 2])]
}

fn number_at(file: [u8], at: Int) -> Int { file.be32(at) else panic("the file is cut short") }

pub fn decode(file: [u8]) -> Picture {
  // Eight bits each of red, green, blue and alpha, with no interlacing.
  expect file[1..4] == "PNG".bytes and file[24..29] == [8, 6, 0, 0, 0]
  var packed = List<u8>(), at = 8
  while at < file.size {
    size = number_at(file, at)
    if file[at + 4..at + 8] == "IDAT".bytes { packed.extend(file[at + 8..at + 8 + size]) }
    at += 12 + size
  }

  (width, height) = (number_at(file, 16), number_at(file, 20))
  var rows = inflate(packed[2..]) catch _ { panic("the pixels are cut short") }
  expect rows.size == height * (1 + 4 * width)
  unfilter(edit rows, 1 + 4 * width)
  Picture { width, height, rows }
}

// Each byte was saved as its difference from a guess, which is made from its neighbors.
fn unfilter(edit rows: List<u8>, row_size: Int) {
  for start in 0..rows.size by row_size {
    for at in start + 1..start + row_size {
      left = if at > start + 4 { Int(rows[at - 4]) } else { 0 }
      above = if start > 0 { Int(rows[at - row_size]) } else { 0 }
      guess = match rows[start] {
        0 => 0
        1 => left
        2 => above
        3 => (left + above) / 2
        else => paeth(
          left,
          above,
          if start > 0 and at > start + 4 { Int(rows[at - row_size - 4]) } else { 0 },
        )
      }

      rows[at] = u8.wrap(Int(rows[at]) + guess)
    }
  }
}

fn paeth(left: Int, above: Int, corner: Int) -> Int {
  [left, above, corner].min_by(near => (left + above - corner - near).abs()) else left
}

// A Huffman code, as its symbols in order and the number of them that have each length.
data Code { symbols: List<Int>, counts: List<Int> }

fn Code.of(lengths: [Int]) -> Code {
  Code {
    symbols: List
      .filled_by(lengths.size, i => i)
      .filter(i => lengths[i] > 0)
      .sorted_by(i => lengths[i]),
    counts: List.filled_by(15, i => lengths.count(length => length == i + 1)),
  }
}

fn Code.read(self, edit bits: Reader) -> Int {
  var offset = 0, passed = 0
  for count in @counts {
    offset = 2 * offset + bits.unsigned(1)
    if offset < count { return @symbols[passed + offset] }
    (offset, passed) = (offset - count, passed + count)
  }

  panic("there's no such code")
}

fn fixed_codes() -> (Code, Code) {
  lengths =
    List.filled_by(288, i => if 144 <= i < 256 { 9 } else if 256 <= i < 280 { 7 } else { 8 })
  (Code.of(lengths), Code.of(List.filled(30, 5)))
}

fn read_codes(edit bits: Reader) -> (Code, Code) {
  literals = bits.unsigned(5) + 257
  distances = bits.unsigned(5) + 1
  given = bits.unsigned(4) + 4
  var first_lengths = List.filled(19, 0), lengths = List<Int>()
  for symbol in [16, 17, 18, 0, 8, 7, 9, 6, 10, 5, 11, 4, 12, 3, 13, 2, 14, 1, 15][..given] {
    first_lengths[symbol] = bits.unsigned(3)
  }

  code = Code.of(first_lengths)
  while lengths.size < literals + distances {
    symbol = code.read(edit bits)
    match symbol {
      16 => lengths.grow_by(3 + bits.unsigned(2), lengths[lengths.size - 1])
      17 => lengths.grow_by(3 + bits.unsigned(3), 0)
      18 => lengths.grow_by(11 + bits.unsigned(7), 0)
      else => lengths.push(symbol)
    }
  }

  (Code.of(lengths[..literals]), Code.of(lengths[literals..]))
}

// Lengths and distances are coded in steps that double after each group of symbols.
fn read_amount(symbol: Int, group: Int, edit bits: Reader) -> Int {
  if symbol < 2 * group { return symbol }
  extra = symbol / group - 1
  ((group + symbol % group) << extra) + bits.unsigned(extra)
}

// RFC 1951.
fn inflate(packed: [u8]) -> List<u8> {
  var bits = low_bits.reader(packed), out = List<u8>(), is_last = false
  while not is_last {
    is_last = bits.unsigned(1) == 1
    kind = bits.unsigned(2)
    if kind == 0 {
      _ = bits.align()
      size = bits.unsigned(32) % 65_536
      for _ in 0..size { out.push(u8(bits.unsigned(8))) }
      continue
    }

    (literals, distances) = if kind == 1 { fixed_codes() } else { read_codes(edit bits) }
    loop {
      symbol = literals.read(edit bits)
      if symbol == 256 { break }
      if symbol < 256 {
        out.push(u8(symbol))
        continue
      }

      length = if symbol == 285 { 258 } else { 3 + read_amount(symbol - 257, 4, edit bits) }
      distance = 1 + read_amount(distances.read(edit bits), 2, edit bits)
      for _ in 0..length { out.push(out[out.size - distance]) }
    }
  }

  out
}
