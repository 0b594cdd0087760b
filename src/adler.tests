import ./plain_deflate { adler32 }

expect Sums.of("Wikipedia").checksum() == 0x11e6_0398

test "joined parts have the plain checksum" (pattern: List<u8>, repeats: u8, cut: u16) {
  data = pattern.repeat(repeats)
  at = Int(cut) % (data.size + 1)
  expect Sums.of(data[..at]).then(Sums.of(data[at..])).checksum() == adler32(data)
}

test "the largest sums fit" {
  data = List.filled(2 * max_blocks * block_bytes + block_bytes - 1, u8(255))
  expect Sums.of(data).checksum() == adler32(data)
}
