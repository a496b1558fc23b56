// Puts a picture inside an SVG. SVG can't hold a PPM, so the pixels go in as an uncompressed PNG.
import codec
import crc
import ./picture { Picture }

const signature: [u8; 8] = [0x89, 'P', 'N', 'G', '\r', '\n', 0x1a, '\n']
const largest_block = 65_535

pub fn data_url(picture: Picture) -> Url {
  Url.picture("data:image/png;base64,{codec.base64(png(picture))}") else panic("it's a PNG's URL")
}

fn png(picture: Picture) -> List<u8> {
  eight_bit_rgb: [u8; 5] = [8, 2, 0, 0, 0]
  header = concat([u32(picture.width).be_bytes(), u32(picture.height).be_bytes(), eight_bit_rgb])
  var rows = List<u8>()
  for row in picture.bytes.chunks(picture.width * 3) {
    rows.push(0)  // The row isn't filtered.
    rows.extend(row)
  }

  concat([signature, chunk("IHDR", header), chunk("IDAT", stored(rows)), chunk("IEND", "")])
}

fn chunk(name: Str, body: [u8]) -> List<u8> {
  concat([u32(body.size).be_bytes(), name, body, crc.crc32(crc.crc32(0, name), body).be_bytes()])
}

// Wraps bytes in a zlib stream without compressing them.
fn stored(bytes: [u8]) -> List<u8> {
  var stream: List<u8> = [0x78, 0x01]
  for start in 0..bytes.size by largest_block {
    block = bytes[start..].first_items(largest_block)
    stream.push(if start + block.size == bytes.size { 1 } else { 0 })
    stream.put_le16(u16(block.size))
    stream.put_le16(~u16(block.size))
    stream.extend(block)
  }

  stream.put_be32(adler32(bytes))
  stream
}

fn adler32(bytes: [u8]) -> u32 {
  var low = 1, high = 0
  for byte in bytes {
    low = (low + byte) % 65_521
    high = (high + low) % 65_521
  }

  u32(high * 65_536 + low)
}

expect adler32("Wikipedia") == 0x11e6_0398
expect codec.hex(chunk("IEND", "")) == "0000000049454e44ae426082"
expect codec.hex(stored("a")) == "7801010100feff6100620062"
