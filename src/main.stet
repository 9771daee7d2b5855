import cli
import io
import system
import ./collection { Collection }
import ./column_file
import ./index

// Finds a few terms in a collection of integer sequences, even if they're shifted or scaled.
type Command =
  | index(collection: cli.FileOrDash, index: cli.File)  // index lines such as "squares: 0, 1, 4, 9"

Command is cli.Cli

// A large collection may have overflows in thousands of sequences, so the rest are only counted.
const overflows_to_list = 10

type Failure { message: Text }

fn warn(message: Str) { io.print_error("seqfind: {message}") }

fn read_collection(source: Path?) -> Collection {
  var sequences = Collection.new(), line_number = 0
  io.reader_or_stdin(source).each_line(line => {
    line_number += 1
    sequences.add_line(line) catch e { fail Failure { message: "line {line_number}: {e}" } }
    if sequences.place_count() > index.max_places {
      fail Failure { message: "overflow: there are over {index.max_places} terms and sequences" }
    }
  })

  sequences
}

fn build_index(source: Path?, target: Path) -> u8 {
  // A mistyped command mustn't replace the collection, or any other file that isn't an index.
  claim before io.save_with(path: saved) { last column_file.is_replaceable(saved) returned true }

  if not column_file.is_replaceable(target) {
    fail Failure { message: "the output exists and isn't an index, so it won't be replaced" }
  }

  sequences = read_collection(source)
  index.save(target, sequences)

  for overflow in sequences.overflows.first_items(overflows_to_list) {
    others = if overflow.count > 1 { " and {overflow.count - 1} more" } else { "" }
    warn("overflow in {overflow.name}, at term {overflow.first}{others}")
  }

  warn_of_overflows(sequences.overflow_count())
  term_count = sequences.place_count() - sequences.starts.size - sequences.overflow_count()
  Console.print(
    "indexed {term_count.with_noun("term")} in {sequences.starts.size.with_noun("sequence")}"
  )
  0
}

fn warn_of_overflows(count: Int) {
  if count == 0 { return }
  warn("overflow: searches leave out {count.with_noun("term")} too large for 64 bits")
}

fn run(command: Command) -> u8 {
  match command {
    :index(source, target) => build_index(source.path(), target.path())
  }
}

fn main() -> u8 {
  command = cli.read<Command>("seqfind") catch e { return cli.report(e) }
  run(command) catch e {
    message = match e {
      Failure(failure) => failure.message
      io.Error(error) => "{error}"
    }

    io.report(2, "seqfind: {system.unquoted_line(message)}")
  }
}
