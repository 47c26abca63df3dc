// Marks a PNG with its resolution, so that it prints at its true size. A canvas can't do that.
import crc
import ./card { mm_per_inch }

const pixels_per_inch = 300.0
pub const pixels_per_mm = pixels_per_inch / mm_per_inch

const signature_size = 8

// A chunk has its length and its name before its contents, and a checksum after them.
const chunk_overhead = 12

// Puts the mark just after the header, in place of any other. Returns none if a chunk is cut short.
pub fn marked(png: [u8]) -> List<u8>? {
  if png.size < signature_size { return none }
  var out: List<u8> = png[..signature_size], at = signature_size
  while at < png.size {
    size = Int(try png.be32(at)) + chunk_overhead
    if size > png.size - at { return none }
    name = png[at + 4..at + 8]
    if name != "pHYs".bytes { out.extend(png[at..at + size]) }
    if name == "IHDR".bytes { out.extend(mark()) }
    at += size
  }

  out
}

// It gives the pixels to a unit across and down, and then a 1 to say that the unit is a metre.
fn mark() -> List<u8> {
  per_metre = u32((pixels_per_mm * 1000.0).round().to_int_clamped())
  var chunk = List<u8>()
  chunk.put_be32(9)
  chunk.extend("pHYs")
  chunk.put_be32(per_metre)
  chunk.put_be32(per_metre)
  chunk.push(1)
  chunk.put_be32(crc.crc32(0, chunk[4..]))
  chunk
}
