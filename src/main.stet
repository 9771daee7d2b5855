import cli
import io
import system
import ./v1/index
import ./v1/search
import ./terms
import ./index_file
import ./ranking
import ./v1/term_list

// Finds a few terms in a collection of integer sequences, even if they're shifted or scaled.
type Command =
  | index(collection: cli.FileOrDash, index: cli.File)  // index lines such as "squares: 0, 1, 4, 9"
  | find(index: cli.File, terms: List<Text>)            // print every match, with the best first

Command is cli.Cli

// A large collection may have overflows in thousands of sequences, so the rest are only counted.
const overflows_to_list = 10

type Failure { message: Text }

fn warn(message: Str) { io.print_error("seqfind: {message}") }

fn read_collection(source: Path?) -> term_list.Collection {
  var sequences = term_list.Collection.new(), line_number = 0
  io.reader_or_stdin(source).each_line(line => {
    line_number += 1
    sequences.add_line(line) catch e { fail Failure { message: "line {line_number}: {e}" } }
    if sequences.place_count() > index.max_places {
      fail Failure { message: "overflow: there are over {index.max_places} terms and sequences" }
    }
  })

  sequences
}

fn build_index(source: Path?, target: Path) -> u8 {
  // A mistyped command mustn't replace the collection, or any other file that isn't an index.
  claim before io.save_with(path: saved) { last index_file.is_replaceable(saved) returned true }

  if not index_file.is_replaceable(target) {
    fail Failure { message: "the output exists and isn't an index, so it won't be replaced" }
  }

  sequences = read_collection(source)
  index.save(target, sequences)

  for overflow in sequences.overflows.first_items(overflows_to_list) {
    others = if overflow.count > 1 { " and {overflow.count - 1} more" } else { "" }
    warn("overflow in {overflow.name}, at term {overflow.first}{others}")
  }

  warn_of_overflows(sequences.overflow_count())
  term_count = sequences.place_count() - sequences.starts.size - sequences.overflow_count()
  Console.print(
    "indexed {term_count.with_noun("term")} in {sequences.starts.size.with_noun("sequence")}"
  )
  0
}

fn find_terms(path: Path, words: [Text]) -> u8 {
  query = terms.parse_query(words.join(" "))
  var source = index.open(path)
  matches = search.find(edit source, query)

  // Everything is read before anything is printed, so damage can't leave half an answer.
  var names = Map<u32, Text>()
  for found in matches {
    sequence = found.location.sequence
    if not names.has(sequence) { names[sequence] = source.name(sequence) }
  }

  warn_of_overflows(source.overflow_count())
  if not ranking.can_transform(query) { warn("it takes 3 terms to find shifted or scaled matches") }
  if matches.is_empty() { return io.report(1, "seqfind: no match") }

  io.with_stdout(
    print => for found in matches { print(found.line(names[found.location.sequence])) }
  )
  0
}

fn warn_of_overflows(count: Int) {
  if count == 0 { return }
  warn("overflow: searches leave out {count.with_noun("term")} too large for 64 bits")
}

fn run(command: Command) -> u8 {
  match command {
    :index(source, target) => build_index(source.path(), target.path())
    :find(source, words) => find_terms(source.path(), words)
  }
}

fn main() -> u8 {
  command = cli.read<Command>("seqfind") catch e { return cli.report(e) }
  run(command) catch e {
    message = match e {
      Failure(failure) => failure.message
      terms.SyntaxError(error) => "{error}"
      terms.QueryError(error) => "{error}"
      index_file.Problem(problem) => "{problem.message}"
      io.Error(error) => "{error}"
    }

    io.report(2, "seqfind: {system.unquoted_line(message)}")
  }
}
