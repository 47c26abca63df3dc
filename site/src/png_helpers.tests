// Reads the PNG that the page downloads. It only knows what a canvas writes, which is 8 bits for
// each of red, green, blue and alpha, with no interlacing.

pub data Image { width: Size, height: Size, bytes: List<u8> }

pub fn Image.pixel(self, index: Size) -> [u8] { @bytes[4 * index..4 * index + 4] }

pub fn decode(png: [u8]) -> Image {
  (width, height) = (number_at(png, 16), number_at(png, 20))
  expect png[1..4] == "PNG".bytes and png[24..29] == [8, 6, 0, 0, 0]
  var packed = List<u8>(), at = 8
  while at < png.size {
    length = number_at(png, at)
    if png[at + 4..at + 8] == "IDAT".bytes { packed.extend(png[at + 8..at + 8 + length]) }
    at += length + 12
  }

  Image { width, height, bytes: unfiltered(inflated(packed[2..]), 4 * width, height) }
}

fn number_at(bytes: [u8], at: Int) -> Int { bytes.be32(at) else panic("the PNG is cut short") }

// Each row begins by saying how its bytes were guessed from their neighbors.
fn unfiltered(rows: [u8], width: Size, height: Size) -> List<u8> {
  var bytes = List.filled(width * height, u8(0))
  for y in 0..height {
    filter = rows[y * (width + 1)]
    for x in 0..width {
      at = y * width + x
      left = if x >= 4 { Int(bytes[at - 4]) } else { 0 }
      up = if y > 0 { Int(bytes[at - width]) } else { 0 }
      guess = match filter {
        0 => 0
        1 => left
        2 => up
        3 => (left + up) / 2
        else => paeth(left, up, if x >= 4 and y > 0 { Int(bytes[at - width - 4]) } else { 0 })
      }

      bytes[at] = u8.wrap(guess + Int(rows[at + y + 1]))
    }
  }

  bytes
}

fn paeth(left: Int, up: Int, corner: Int) -> Int {
  (from_left, from_up) = ((up - corner).abs(), (left - corner).abs())
  from_corner = (left + up - 2 * corner).abs()
  if from_left <= min(from_up, from_corner) {
    left
  } else if from_up <= from_corner {
    up
  } else {
    corner
  }
}

// The rest is DEFLATE, from RFC 1951.
type Bits { bytes: [u8], at: Int = 0 }

fn Bits.next(edit self, count: Int) -> Int {
  var number = 0
  for place in 0..count {
    number += ((Int(@bytes[@at / 8]) >> (@at % 8)) & 1) << place
    @at += 1
  }

  number
}

// A Huffman code: how many codes there are of each length, and their symbols in order.
data Code { counts: List<Int>, symbols: List<Int> }

fn Code.of(lengths: [Int]) -> Code {
  used = List.filled_by(lengths.size, symbol => Int(symbol)).filter(symbol => lengths[symbol] > 0)
  Code {
    counts: List.filled_by(16, length => lengths.count(it => it == length)),
    symbols: used.sorted_by(symbol => lengths[symbol]),
  }
}

fn Bits.symbol(edit self, code: Code) -> Int {
  var rank = 0, shorter = 0
  for length in 1..16 {
    rank = 2 * rank + @next(1)
    if rank < code.counts[length] { return code.symbols[shorter + rank] }
    rank -= code.counts[length]
    shorter += code.counts[length]
  }

  panic("no such code")
}

// The codes for a block's bytes and lengths, and for its distances.
fn Bits.codes(edit self) -> (Code, Code) {
  literals = @next(5) + 257
  distances = @next(5) + 1
  var short_lengths = List.filled(19, 0), lengths = List<Int>()
  order = [16, 17, 18, 0, 8, 7, 9, 6, 10, 5, 11, 4, 12, 3, 13, 2, 14, 1, 15]
  for symbol in order[..@next(4) + 4] { short_lengths[symbol] = @next(3) }
  code = Code.of(short_lengths)
  while lengths.size < literals + distances {
    (length, times) = match @symbol(code) {
      16 => (lengths[lengths.size - 1], 3 + @next(2))
      17 => (0, 3 + @next(3))
      18 => (0, 11 + @next(7))
      plain => (plain, 1)
    }

    lengths.grow_by(times, length)
  }

  (Code.of(lengths[..literals]), Code.of(lengths[literals..]))
}

fn fixed_codes() -> (Code, Code) {
  lengths = List.filled(144, 8) + List.filled(112, 9) + List.filled(24, 7) + List.filled(8, 8)
  (Code.of(lengths), Code.of(List.filled(30, 5)))
}

// Lengths and distances come in groups of symbols, and each group takes one more bit than the last.
fn Bits.extended(edit self, symbol: Int, group: Int) -> Int {
  if symbol < group { return symbol }
  extra = symbol / group - 1
  ((group + symbol % group) << extra) + @next(extra)
}

fn inflated(packed: [u8]) -> List<u8> {
  var bits = Bits { bytes: packed }, out = List<u8>(), is_last = false
  while not is_last {
    is_last = bits.next(1) == 1
    kind = bits.next(2)
    if kind == 0 {
      bits.at = bits.at.round_up(8)
      for _ in 0..bits.next(32) % 65536 { out.push(u8(bits.next(8))) }
      continue
    }

    (literals, distances) = if kind == 1 { fixed_codes() } else { bits.codes() }
    loop {
      symbol = bits.symbol(literals)
      if symbol == 256 { break }
      if symbol < 256 {
        out.push(u8(symbol))
        continue
      }

      length = if symbol == 285 { 258 } else { 3 + bits.extended(symbol - 257, 4) }
      distance = 1 + bits.extended(bits.symbol(distances), 2)
      for _ in 0..length { out.push(out[out.size - distance]) }
    }
  }

  out
}
