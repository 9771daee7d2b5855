// What every format of the index file has in common.
must only panic explicitly

import io

// The mark that an index begins with, as no text file does. The next byte is its format's number.
pub const magic: [u8; 7] = [0x89, 's', 'e', 'q', 'i', 'd', 'x']

// formats.stet says how they differ, and which of them each command opens.
pub table Format | number: u8 {
  first          | 1
  second         | 2
  third          | 3
}

pub table Problem | message: LogLine {
  not_index       | "this isn't an index"
  unknown_format  | "the index is in another version's format, so build it again"
  damaged         | "the index is damaged, so build it again"
  in_the_way      | "the output exists and isn't an index, so it won't be replaced"
}

pub fn Format.of(file: io.File) -> Format {
  start = file.read_exact(0, magic.size + 1) else fail Problem.not_index
  if not start.starts_with(magic) { fail Problem.not_index }
  Format.all.first_where(format => format.number == start[magic.size])
    else fail Problem.unknown_format
}

// Returns true if there's nothing to lose at `path` but an index, in any format.
pub fn is_replaceable(path: Path) -> Bool {
  // A file that has anything in it passes exactly when it begins with the whole mark.
  claim never uses files except [files.read]
  claim every contents: List<u8> {
    if succeeds and io.holds(path.display(), contents) {
      any io.stat(asked) returned found {
        asked == path
          and result == match found {
            none => true
            some(stat) => stat.kind is :file and (stat.size == 0 or contents.starts_with(magic))
          }
      }
    }
  }

  stat = io.stat(path) else return true
  if stat.kind != :file { return false }
  stat.size == 0 or (io.open(path).read_exact(0, magic.size) is some(start) and start == magic)
}
