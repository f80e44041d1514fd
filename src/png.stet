// Writes a PNG picture that has a palette. Its pixels are stored without compression.

import crc

const max_block_size = 65_535

// `palette` has three bytes for each color, and `pixels` has a color's number for each pixel.
pub fn encode(width: Size, palette: [u8], pixels: [u8]) -> List<u8> {
  require width > 0, pixels.size > 0, pixels.size % width == 0

  var header = List<u8>(), rows = List<u8>()
  header.put_be32(u32(width))
  header.put_be32(u32(pixels.size / width))
  header.extend([8, 3, 0, 0, 0])  // Pixels are 8 bits, from a palette, and not interlaced.
  for row in pixels.chunks(width) {
    rows.push(0)  // The row has no filter.
    rows.extend(row)
  }

  var file: List<u8> = [0x89, 'P', 'N', 'G', '\r', '\n', 0x1A, '\n']
  add_chunk(edit file, "IHDR", header)
  add_chunk(edit file, "PLTE", palette)
  add_chunk(edit file, "IDAT", zlib_stream(rows))
  add_chunk(edit file, "IEND", [])
  file
}

fn add_chunk(edit file: List<u8>, name: [u8], contents: [u8]) {
  file.put_be32(u32(contents.size))
  file.extend(name)
  file.extend(contents)
  file.put_be32(crc.crc32(crc.crc32(0, name), contents))
}

fn zlib_stream(bytes: [u8]) -> List<u8> {
  var stream: List<u8> = [0x78, 0x01]
  for start in 0..bytes.size by max_block_size {
    block = bytes[start..].first_items(max_block_size)
    stream.push(if start + block.size == bytes.size { 1 } else { 0 })
    stream.put_le16(u16(block.size))
    stream.put_le16(~u16(block.size))
    stream.extend(block)
  }

  stream.put_be32(adler32(bytes))
  stream
}

fn adler32(bytes: [u8]) -> u32 {
  var a: u32 = 1, b: u32 = 0
  for byte in bytes {
    a = (a + byte) % 65_521
    b = (b + a) % 65_521
  }

  (b << 16) | a
}

expect adler32("Wikipedia") == 0x11E60398
expect zlib_stream([7]) == [0x78, 1, 1, 1, 0, 254, 255, 7, 0, 8, 0, 8]
expect encode(1, [0, 0, 0], [0]).ends_with([0, 0, 0, 0, 'I', 'E', 'N', 'D', 0xAE, 0x42, 0x60, 0x82])
