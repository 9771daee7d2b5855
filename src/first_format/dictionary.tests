import io
import system { FakeDisk }
import ./writer { Dictionary }

with Fs, Disk, FileInfo, FileControl = FakeDisk.new()

fn expect_round_trip(symbols: [Ratio?], other: Ratio) {
  var distinct = List<Ratio>()
  for symbol in symbols.filter_map(each => each) { distinct.push_unique(symbol) }

  var dictionary = Dictionary.new(), codes = List<u32>()
  dictionary.encode(symbols, edit codes)
  writer.save_columns("file", dictionary.into_columns())
  var file = column_file.open(io.open("file"), u8(column_count))
  saved = Saved { first_column: 0 }

  expect saved.code(edit file, other) == distinct.find(other).map(row => u32(row + 1))
  for at, each in symbols {
    expect (codes[at] == gap) == (each is none)
    symbol = each else continue
    expect distinct[codes[at] - 1] == symbol
    expect saved.code(edit file, symbol) == codes[at]
    expect saved.symbol(edit file, codes[at]) == symbol
  }
}

test "each distinct symbol gets one code, which the file knows" (
  symbols: List<Ratio?>,
  other: Ratio,
) {
  expect_round_trip(symbols + symbols, other)
}

fn whole(numerator: u64) -> Ratio { Ratio { is_negative: false, numerator, denominator: 1 } }

test "symbols with the same fingerprint stay apart" {
  var seen = Map<u64, u64>(), second = u64(0)
  while not seen.has(fingerprint(whole(second))) {
    seen[fingerprint(whole(second))] = second
    second += 1
  }

  expect_round_trip([whole(seen[fingerprint(whole(second))]), whole(second)], whole(0))
}
