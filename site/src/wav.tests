import codec

test "a file is the same as the one that Python's wave module writes" {
  expect codec.hex(encode(Thunder { left: [1, 32_767], right: [-2, 256] }))
    == "524946462c00000057415645666d74201000000001000200803e0000"
      + "00fa00000400100064617461080000000100feffff7f0001"
}
