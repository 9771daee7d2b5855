import system { FakeDisk }

with Fs, Disk, FileInfo, FileControl = FakeDisk.new()

// This is spelled out, so that a change to `magic` is noticed too.
const mark: [u8; 7] = [0x89, 0x73, 0x65, 0x71, 0x69, 0x64, 0x78]

test "a file is only taken for an index if every byte of its mark is right" {
  at = each(0..mark.size)
  for byte in 0..256 {
    var bytes = concat([mark, [2], "and the rest"])
    bytes[at] = u8(byte)
    io.save("file", bytes)
    is_index = byte == mark[at]
    expect is_replaceable("file") == is_index
    if is_index {
      expect Format.of(io.open("file")) == :second
    } else {
      expect Format.of(io.open("file")) fails Problem.not_index
    }
  }
}

test "a file with only part of the mark, or with the mark further on, isn't replaceable" {
  size = each(1..mark.size)
  for bytes in [copy mark[..size], copy mark[size..], concat([mark[..size], mark])] {
    io.save("file", bytes)
    expect not is_replaceable("file")
  }
}
