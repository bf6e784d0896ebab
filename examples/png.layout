endian big
signature: bytes[8]
chunks: Chunk[*]

record Chunk {
  len: u32
  tag: text[4]
  body: sized[len] match tag { "IHDR": Header, "tEXt": Note, else: bytes[*] }
  crc: u32
}

record Header { width: u32, height: u32 }
record Note { key: cstring, value: text[*] }
