// The Adler-32 checksum (RFC 1950), in parts that can be worked out apart and then joined.
import cpu/simd512

const modulus = 65_521
type Residue = Int where 0 <= it < modulus

// In `weighted`, each byte counts as many times as there are bytes from it to the end.
pub type Sums { size: Residue, plain: Residue, weighted: Residue }

pub fn Sums.empty() -> Sums { Sums { size: 0, plain: 0, weighted: 0 } }

pub fn Sums.then(self, later: Sums) -> Sums {
  Sums {
    size: (@size + later.size) % modulus,
    plain: (@plain + later.plain) % modulus,
    weighted: (@weighted + @plain * later.size + later.weighted) % modulus,
  }
}

pub fn Sums.checksum(self) -> u32 {
  u32((@weighted + @size) % modulus * 65_536 + (@plain + 1) % modulus)
}

// A block's bytes are added up in columns, as if it had this many rows, so that no sum overflows.
const columns = 32
const rows = 16
const block_bytes = columns * rows
const max_blocks = 256

pub fn Sums.of(data: [u8]) -> Sums {
  whole = data.size - data.size % block_bytes
  var sums = Sums.empty(), plain = 0, weighted = 0
  for blocks in data[..whole].chunks(max_blocks * block_bytes) {
    sums = sums.then(sum_blocks(blocks))
  }

  for byte in data[whole..] {
    plain += byte
    weighted += plain
  }

  sums.then(Sums { size: data.size - whole, plain: plain % modulus, weighted: weighted % modulus })
}

simd fn sum_blocks(data: [u8]) -> Sums {
  require data.size <= max_blocks * block_bytes

  simd512.enable()
  var totals = [u32(0); columns], weights = [u32(0); columns]
  for block in 0..data.size / block_bytes {
    bytes = data.chunk(block, block_bytes)
    var sums = [u16(0); columns], running = [u16(0); columns]
    for row in 0..rows {
      for k in 0..columns { sums[k] += u16(bytes[row * columns + k]) }
      for k in 0..columns { running[k] += sums[k] }
    }

    for k in 0..columns { weights[k] += totals[k] * rows + u32(running[k]) }
    for k in 0..columns { totals[k] += u32(sums[k]) }
  }

  var plain = 0, weighted = 0
  for k in 0..columns {
    plain += totals[k]
    weighted += Int(weights[k]) * columns - Int(totals[k]) * k
  }

  Sums { size: data.size % modulus, plain: plain % modulus, weighted: weighted % modulus }
}
