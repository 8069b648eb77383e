// Works out the second stream's CRC-32, for the report's check line.
import crc
import ./ring { Ring }
import ./source { Source }

// The CRC-32 of a stream's first `size` bytes.
pub type Checksum { pub readonly size: Size = 0, pub readonly crc32: u32 = 0 }

pub spec fn Checksum.is_of(self, stream: [u8]) -> Bool {
  @size <= stream.size and @crc32 == crc.crc32_of(0, stream[..@size])
}

pub fn Checksum.new() -> Checksum {
  claim every stream: List<u8> { result.is_of(stream) }

  Checksum {}
}

// Takes in those of the ring's bytes that it hasn't had yet. None may have been dropped unseen.
pub fn Checksum.add_from(edit self, ring: Ring) {
  require ring.offset <= @size
  claim @size == max(old @size, ring.offset + ring.size)
  claim every stream: List<u8> {
    if (old self).is_of(stream) and ring.holds(stream) { @is_of(stream) }
  }

  while @size < ring.offset + ring.size {
    piece = ring.piece_from(@size - ring.offset)
    @crc32 = crc.crc32(@crc32, piece)
    @size += piece.size
  }
}

// Reads a regular file at least as far as `end`, for bytes that were compared on another core. The
// ring is only scratch space.
pub fn Checksum.read_up_to(edit self, end: Size, source: Source, edit ring: Ring) {
  claim if succeeds { @size >= end }
  claim every stream: List<u8> {
    if (old self).is_of(stream) and source.is_file_with(stream) { @is_of(stream) }
  }

  :regular(file, _) = source else panic("only a file can be read again")
  while @size < end {
    ring.restart(@size)
    source.read_once(edit ring)
    if ring.failure is some(failure) { fail failure }
    if ring.is_closed { fail file.error(:changed) }
    @add_from(ring)
  }
}
