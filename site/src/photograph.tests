// A helper that reads the saved PNG, since the kit has no decoder. It reads only what a canvas
// writes, and trusts the file.

// Only the red of each pixel is kept, which is enough to tell ink from paper.
pub type Photograph { width: Int, reds: List<u8> }

pub fn Photograph.red_at(self, x: Int, y: Int) -> Int { @reds[y * @width + x] }

pub fn Photograph.new(png: [u8]) -> Photograph {
  (width, height) = (number_at(png, 16), number_at(png, 20))
  channels = match png[24..29] {
    [8, 2, 0, 0, 0] => 3
    [8, 6, 0, 0, 0] => 4
    else => panic("this isn't plain RGB or RGBA")
  }

  var packed = List<u8>(), at = 8
  while at < png.size {
    size = number_at(png, at)
    if png[at + 4..at + 8] == "IDAT".bytes { packed.extend(png[at + 8..at + 8 + size]) }
    at += size + 12
  }

  // Each row starts with its filter, which says how a byte is predicted from its neighbors.
  rows = inflate(packed[2..])
  var reds = List<u8>()
  for y in 0..height {
    start = y * (1 + channels * width)
    var left = 0, corner = 0
    for x in 0..width {
      above = if y == 0 { 0 } else { Int(reds[reds.size - width]) }
      left = (predict(rows[start], left, above, corner) + rows[start + 1 + channels * x]) % 256
      corner = above
      reds.push(u8(left))
    }
  }

  Photograph { width, reds }
}

fn number_at(png: [u8], at: Int) -> Int { png.be32(at) else panic("the file is cut short") }

fn predict(filter: u8, left: Int, above: Int, corner: Int) -> Int {
  match filter {
    0 => 0
    1 => left
    2 => above
    3 => (left + above) / 2
    else => [left, above, corner].min_by(near => (left + above - corner - near).abs()) else left
  }
}

// The rest is DEFLATE, from RFC 1951.
type Bits { bytes: [u8], at: Int = 0 }

fn Bits.next(edit self, count: Int) -> Int {
  var value = 0
  for place in 0..count {
    value += ((Int(@bytes[@at / 8]) >> (@at % 8)) & 1) << place
    @at += 1
  }

  value
}

// A Huffman code, as the symbols that take one bit, two bits, and so on.
type Code { by_length: List<List<Int>> }

fn Code.new(lengths: [Int]) -> Code {
  var by_length = List.filled_by(15, _ => List<Int>())
  for symbol, length in lengths {
    if length > 0 { by_length[length - 1].push(symbol) }
  }

  Code { by_length }
}

fn Bits.symbol(edit self, code: Code) -> Int {
  var index = 0
  for symbols in code.by_length {
    index = 2 * index + @next(1)
    if index < symbols.size { return symbols[index] }
    index -= symbols.size
  }

  panic("no symbol has this code")
}

// A length or a distance, counted from the least. Each `group` of symbols has one more extra bit.
fn Bits.amount(edit self, symbol: Int, group: Int) -> Int {
  extra = symbol / group - 1
  if extra <= 0 { symbol } else { ((group + symbol % group) << extra) + @next(extra) }
}

fn fixed_codes() -> (Code, Code) {
  lengths = List.filled(144, 8) + List.filled(112, 9) + List.filled(24, 7) + List.filled(8, 8)
  (Code(lengths), Code(List.filled(30, 5)))
}

fn Bits.codes(edit self) -> (Code, Code) {
  literal_count = @next(5) + 257
  distance_count = @next(5) + 1
  order = [16, 17, 18, 0, 8, 7, 9, 6, 10, 5, 11, 4, 12, 3, 13, 2, 14, 1, 15]
  var header_lengths = List.filled(19, 0), lengths = List<Int>()
  for symbol in order[..@next(4) + 4] { header_lengths[symbol] = @next(3) }
  header = Code(header_lengths)
  while lengths.size < literal_count + distance_count {
    match @symbol(header) {
      16 => lengths.grow_by(@next(2) + 3, lengths[lengths.size - 1])
      17 => lengths.grow_by(@next(3) + 3, 0)
      18 => lengths.grow_by(@next(7) + 11, 0)
      length => lengths.push(length)
    }
  }

  (Code(lengths[..literal_count]), Code(lengths[literal_count..]))
}

fn Bits.copy_block(edit self, edit plain: List<u8>) {
  @at = @at.ceil_div(8) * 8
  size = @next(16)
  if size + @next(16) != 0xffff { panic("a block's size is damaged") }
  for _ in 0..size { plain.push(u8(@next(8))) }
}

fn Bits.expand_block(edit self, codes: (Code, Code), edit plain: List<u8>) {
  (literals, distances) = codes
  loop {
    symbol = @symbol(literals)
    if symbol == 256 { return }
    if symbol < 256 {
      plain.push(u8(symbol))
      continue
    }

    length = if symbol == 285 { 258 } else { @amount(symbol - 257, 4) + 3 }
    distance_symbol = @symbol(distances)
    distance = @amount(distance_symbol, 2) + 1
    for _ in 0..length { plain.push(plain[plain.size - distance]) }
  }
}

fn inflate(bytes: [u8]) -> List<u8> {
  var bits = Bits { bytes }, plain = List<u8>()
  loop {
    is_last = bits.next(1) == 1
    kind = bits.next(2)
    if kind == 0 {
      bits.copy_block(edit plain)
    } else {
      codes = if kind == 1 { fixed_codes() } else { bits.codes() }
      bits.expand_block(codes, edit plain)
    }

    if is_last { return plain }
  }
}
