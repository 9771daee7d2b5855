import system { FakeDisk }
import ./fixtures { save_part }

with Fs, Disk, FileInfo, FileControl = FakeDisk.new()

fn sample(size: Size, seed: Int = 0) -> List<u8> {
  List.filled_by(size, at => u8.wrap(splitmix.mix(u64(seed + at))))
}

test "any range reads back, through one window" (ranges: List<(u16, u16)>) {
  bytes = sample(3 * content_size + each(-1..=1))
  (file, part) = save_part(bytes)
  var window = Window.new(part)
  for (first, size) in ranges {
    from = Int(first) % bytes.size
    to = min(from + 1 + Int(size) % 2000, bytes.size)
    window.cover(file, from, to)
    expect window.from(from).starts_with(bytes[from..to])
    expect window.from(to).size >= 8
  }
}

test "a range outside the part is refused" {
  (file, part) = save_part(sample(content_size))
  var window = Window.new(part)
  (from, to) = each((-1, 5), (5, 4), (0, content_size + 1))
  expect window.cover(file, from, to) fails Problem.damaged
}

fn expect_noticed(damage: fn(edit List<u8>)) {
  (_, part) = save_part(sample(3000))
  var bytes = io.read("part"), window = Window.new(part)
  damage(edit bytes)
  io.save("part", bytes)
  expect window.cover(io.open("part"), 0, 3000) fails Problem.damaged
}

test "a flipped bit is noticed" (position: u16, bit: u8) {
  expect_noticed((edit bytes) => { bytes[Int(position) % (3 * page_size)] ^= 1 << (bit % 8) })
}

test "a file that's cut short is noticed" {
  expect_noticed((edit bytes) => bytes.truncate(each(0, 2 * page_size, 3 * page_size - 1)))
}

test "an intact page from elsewhere is noticed" {
  (seed, number) = each((1, 1), (0, 2))
  other = seal(sample(3000, seed)).pages
  expect_noticed(
    (edit bytes) => bytes.chunk(1, page_size).copy_from(other.chunk(number, page_size))
  )
}

test "the first page checks itself" {
  (file, _) = save_part(sample(20))
  expect read_first_page(file).starts_with(sample(20))
  at = each(0, 500, content_size, stamp_at)
  Fs.files["part"][at] ^= 1
  expect read_first_page(io.open("part")) fails Problem.damaged
}
