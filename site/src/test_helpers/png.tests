// Reads the pictures that the page downloads. It takes only what a canvas writes, and panics at
// anything else.

pub data Picture { width: Int, height: Int, pixels: List<u8> }

// Each pixel has four bytes, as on a canvas.
pub fn read_png(file: [u8]) -> Picture {
  (width, height) = (number_at(file, 16), number_at(file, 20))
  if file[1..4] != "PNG".bytes or file[24..29] != [8, 6, 0, 0, 0] { panic("it isn't a plain PNG") }
  var packed = List<u8>(), at = 8
  while at < file.size {
    size = number_at(file, at)
    if file[at + 4..at + 8] == "IDAT".bytes { packed.extend(file[at + 8..at + 8 + size]) }
    at += size + 12
  }

  Picture { width, height, pixels: unfiltered(inflated(packed[2..]), 4 * width) }
}

fn number_at(file: [u8], at: Int) -> Int { file.be32(at) else panic("the file is cut short") }

// Each row starts with its filter, which says how its bytes were guessed from their neighbors.
fn unfiltered(rows: [u8], stride: Int) -> List<u8> {
  var pixels = List<u8>()
  for row in rows.chunks(stride + 1) {
    has_above = not pixels.is_empty()
    for x, byte in row[1..] {
      at = pixels.size
      left = if x >= 4 { Int(pixels[at - 4]) } else { 0 }
      above = if has_above { Int(pixels[at - stride]) } else { 0 }
      corner = if x >= 4 and has_above { Int(pixels[at - stride - 4]) } else { 0 }
      pixels.push(byte +% u8(guess(row[0], left, above, corner)))
    }
  }

  pixels
}

fn guess(filter: u8, left: Int, above: Int, corner: Int) -> Int {
  match filter {
    0 => 0
    1 => left
    2 => above
    3 => (left + above) / 2
    4 => [left, above, corner].min_by(near => (left + above - corner - near).abs()) else never
    else => panic("there's no filter {filter}")
  }
}

// The rest is DEFLATE, from RFC 1951.
type Bits { bytes: [u8], at: Int = 0 }

fn Bits.number(edit self, count: Int) -> Int {
  var number = 0
  for place in 0..count {
    number += ((Int(@bytes[@at / 8]) >> (@at % 8)) & 1) << place
    @at += 1
  }

  number
}

// A Huffman code, as the symbols that have each length.
type Code = List<List<Int>>

fn code_of(lengths: [Int]) -> Code {
  var code = List.filled(16, List<Int>())
  for symbol, length in lengths { code[length].push(symbol) }
  code
}

fn Bits.symbol(edit self, code: Code) -> Int {
  var rank = 0
  for length in 1..16 {
    rank = 2 * rank + @number(1)
    if rank < code[length].size { return code[length][rank] }
    rank -= code[length].size
  }

  panic("no symbol has that code")
}

// The codes that a block brings with it, for its bytes and lengths and for its distances.
fn Bits.codes(edit self) -> (Code, Code) {
  literal_count = @number(5) + 257
  total = literal_count + @number(5) + 1
  given = @number(4) + 4
  var header = List.filled(19, 0), lengths = List<Int>()
  for symbol in [16, 17, 18, 0, 8, 7, 9, 6, 10, 5, 11, 4, 12, 3, 13, 2, 14, 1, 15][..given] {
    header[symbol] = @number(3)
  }

  code = code_of(header)
  while lengths.size < total {
    match @symbol(code) {
      16 => lengths.grow_by(3 + @number(2), lengths[lengths.size - 1])
      17 => lengths.grow_by(3 + @number(3), 0)
      18 => lengths.grow_by(11 + @number(7), 0)
      length => lengths.push(length)
    }
  }

  (code_of(lengths[..literal_count]), code_of(lengths[literal_count..]))
}

// A length or a distance. Past the first few, each `group` of symbols takes one more extra bit.
fn Bits.amount(edit self, symbol: Int, group: Int) -> Int {
  if symbol < group { return symbol }
  extra = symbol / group - 1
  ((group + symbol % group) << extra) + @number(extra)
}

fn inflated(packed: [u8]) -> List<u8> {
  var bits = Bits { bytes: packed }, bytes = List<u8>()
  loop {
    is_last = bits.number(1) == 1
    match bits.number(2) {
      0 => bits.copy_block(edit bytes)
      1 => bits.expand_block(
        (code_of(List.filled_by(288, fixed_length)), code_of([5; 30])),
        edit bytes,
      )
      2 => bits.expand_block(bits.codes(), edit bytes)
      else => panic("there's no such kind of block")
    }

    if is_last { return bytes }
  }
}

fn Bits.copy_block(edit self, edit bytes: List<u8>) {
  @at = @at.ceil_div(8) * 8
  size = @number(16)
  _ = @number(16)
  for _ in 0..size { bytes.push(u8(@number(8))) }
}

fn Bits.expand_block(edit self, codes: (Code, Code), edit bytes: List<u8>) {
  (literals, distances) = codes
  loop {
    match @symbol(literals) {
      256 => return
      byte if byte < 256 => bytes.push(u8(byte))
      symbol => {
        length = if symbol == 285 { 258 } else { 3 + @amount(symbol - 257, 4) }
        distance = 1 + @amount(@symbol(distances), 2)
        for _ in 0..length { bytes.push(bytes[bytes.size - distance]) }
      }
    }
  }
}

table fixed_length(symbol: Int) -> Int {
  144..=255 => 9
  256..=279 => 7
  else      => 8
}
