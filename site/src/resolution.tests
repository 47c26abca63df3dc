import codec

fn bytes(hex: Str) -> List<u8> { codec.from_hex(hex) else panic("it's hex") }

const start = "89504e470d0a1a0a0000000d49484452000000010000000108060000001f15c489"
const end = "0000000049454e44ae426082"
const at_72 = "000000097048597300000b1300000b1301009a9c18"
const at_300 = "000000097048597300002e2300002e230178a53f76"

expect marked(bytes(start + end)) == bytes(start + at_300 + end)
expect marked(bytes(start + at_72 + end)) == bytes(start + at_300 + end)
expect marked(bytes(start + end)[..40]) is none
