// Reads a PNG, so that a test can look at a saved picture. This kit of Stet has no library for it.
// It only knows what a canvas writes: eight bits each of red, green, blue and opacity.
import codec
import cursor/low_bits { Reader }

pub data Picture { width: Int, height: Int, bytes: List<u8> }

// A pixel's color and opacity, written as "#rrggbbaa".
pub fn Picture.color_at(self, x: Int, y: Int) -> Text {
  at = 4 * (y * @width + x)
  "#{codec.hex(@bytes[at..at + 4])}"
}

pub fn read(file: [u8]) -> Picture {
  expect file[1..4] == "PNG".bytes and file[24..29] == [8, 6, 0, 0, 0]
  var compressed = List<u8>(), at = 8
  while file.be32(at) is some(size) {
    if file[at + 4..at + 8] == "IDAT".bytes { compressed.extend(file[at + 8..at + 8 + size]) }
    at += 12 + Int(size)
  }

  width = Int(file.be32(16) else panic("no width"))
  height = Int(file.be32(20) else panic("no height"))
  rows = inflate(compressed[2..]) catch _ { panic("the picture is cut short") }
  expect rows.size == height * (1 + 4 * width)
  Picture { width, height, bytes: unfilter(rows, 4 * width) }
}

// Each row says how its bytes were guessed from their neighbors, and then what to add to each
// guess.
fn unfilter(rows: [u8], row_size: Int) -> List<u8> {
  var bytes = List<u8>()
  for row in rows.chunks(1 + row_size) {
    for i, change in row[1..] {
      (has_left, has_above) = (i >= 4, bytes.size >= row_size)
      left = if has_left { Int(bytes[bytes.size - 4]) } else { 0 }
      above = if has_above { Int(bytes[bytes.size - row_size]) } else { 0 }
      corner = if has_left and has_above { Int(bytes[bytes.size - row_size - 4]) } else { 0 }
      guess = match row[0] {
        0 => 0
        1 => left
        2 => above
        3 => (left + above) / 2
        else => nearest(left + above - corner, left, above, corner)
      }

      bytes.push(u8.wrap(guess + change))
    }
  }

  bytes
}

fn nearest(goal: Int, a: Int, b: Int, c: Int) -> Int {
  better = if (goal - a).abs() <= (goal - b).abs() { a } else { b }
  if (goal - better).abs() <= (goal - c).abs() { better } else { c }
}

// The rest is DEFLATE, as RFC 1951 has it.
fn inflate(compressed: [u8]) -> List<u8> {
  var input = low_bits.reader(compressed), output = List<u8>()
  loop {
    is_last = input.unsigned(1) == 1
    match input.unsigned(2) {
      0 => {
        _ = input.align()
        size = input.unsigned(32) & 0xffff
        for _ in 0..size { output.push(u8(input.unsigned(8))) }
      }
      1 => inflate_block(edit input, edit output, fixed_codes())
      else => inflate_block(edit input, edit output, read_codes(edit input))
    }

    if is_last { return output }
  }
}

// A Huffman code. Each key is a symbol's bits, with a 1 in front of them.
data Code { symbols: Map<Int, Int> }
data Codes { literals: Code, distances: Code }

fn Code.of(lengths: [Int]) -> Code {
  var symbols = Map<Int, Int>(), next = 1
  for length in 1..=15 {
    next *= 2
    for symbol, its_length in lengths {
      if its_length != length { continue }
      symbols[next] = symbol
      next += 1
    }
  }

  Code { symbols }
}

fn Code.read(self, edit input: Reader) -> Int {
  var bits = 1
  loop {
    bits = 2 * bits + input.unsigned(1)
    if @symbols.get(bits) is some(symbol) { return symbol }
  }
}

fn fixed_codes() -> Codes {
  lengths = List.filled(144, 8) + List.filled(112, 9) + List.filled(24, 7) + List.filled(8, 8)
  Codes { literals: Code.of(lengths), distances: Code.of(List.filled(30, 5)) }
}

fn read_codes(edit input: Reader) -> Codes {
  literal_count = 257 + input.unsigned(5)
  total = literal_count + 1 + input.unsigned(5)
  order = [16, 17, 18, 0, 8, 7, 9, 6, 10, 5, 11, 4, 12, 3, 13, 2, 14, 1, 15]
  var first_lengths = List.filled(19, 0)
  for i in 0..4 + input.unsigned(4) { first_lengths[order[i]] = input.unsigned(3) }
  code = Code.of(first_lengths)

  var lengths = List<Int>()
  while lengths.size < total {
    symbol = code.read(edit input)
    match symbol {
      16 => lengths.grow_by(3 + input.unsigned(2), copy lengths[lengths.size - 1])
      17 => lengths.grow_by(3 + input.unsigned(3), 0)
      18 => lengths.grow_by(11 + input.unsigned(7), 0)
      else => lengths.push(symbol)
    }
  }

  Codes {
    literals: Code.of(lengths[..literal_count]),
    distances: Code.of(lengths[literal_count..]),
  }
}

fn inflate_block(edit input: Reader, edit output: List<u8>, codes: Codes) {
  loop {
    symbol = codes.literals.read(edit input)
    if symbol == 256 { return }
    if symbol < 256 {
      output.push(u8(symbol))
      continue
    }

    length = if symbol == 285 { 258 } else { 3 + widen(edit input, symbol - 257, 4) }
    distance_symbol = codes.distances.read(edit input)
    distance = 1 + widen(edit input, distance_symbol, 2)
    for _ in 0..length { output.push(output[output.size - distance]) }
  }
}

// After the first two groups of symbols, each group takes one more extra bit than the one before.
fn widen(edit input: Reader, symbol: Int, group_size: Int) -> Int {
  if symbol < 2 * group_size { return symbol }
  extra = symbol / group_size - 1
  ((group_size + symbol % group_size) << extra) + input.unsigned(extra)
}

// These were made with zlib, stored and then compressed, and have a row for each kind of guess.
test "a PNG is read back" {
  sample = each(
    "iVBORw0KGgoAAAANSUhEUgAAAAIAAAAFCAYAAABvsz2cAAAAOElEQVR4AQEtANL/AAAyyMJajCIcASVX7edlZWVlAiUlJSVGRkZGA0pjLiuNDY2NBCUlJSUvL3JyPr8NC8Lxw8sAAAAASUVORK5CYII=",
    "iVBORw0KGgoAAAANSUhEUgAAAAIAAAAFCAYAAABvsz2cAAAAL0lEQVR42mNgMDpxKKpHSYZRNfzt81QgYFIFAjcgYPZK1tPu5e3tZQGJ6OsXFQEAPr8NCwXzhuIAAAAASUVORK5CYII=",
  )
  picture = read(codec.from_base64(sample) else panic("not base64"))
  expect picture.width == 2 and picture.height == 5
  for i, byte in picture.bytes {
    (y, x, channel) = (i / 8, i / 4 % 2, i % 4)
    expect byte == u8.wrap(37 * y + 90 * x + 50 * channel * channel + 11 * x * y * y)
  }
}
