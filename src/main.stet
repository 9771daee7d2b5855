import cli
import file_changes { Writer }
import io
import system
import ./collection
import ./excerpt { Excerpt }
import ./formats
import ./index
import ./index_file
import ./lookup
import ./near_match { Query }
import ./near_search
import ./ranking
import ./report { Report }
import ./terms

// Finds a few terms in a collection of integer sequences, even if they're shifted or scaled.
type Command =
  | index(collection: cli.FileOrDash, index: cli.File)  // index lines such as "squares: 0, 1, 4, 9"
  | find(index: cli.File, terms: List<Text>)  // print every match, with the best first
  | near(index: cli.File, terms: List<Text>)  // allow two odd terms, and _ for unknown ones
  | show(index: cli.File, name: cli.AnyText, from: Text?)  // print a sequence, from term FROM on

Command is cli.Cli

fn warn(message: Str) { io.print_error("seqfind: {message}") }

fn build_index(source: Path?, target: Path) -> u8 {
  // A mistyped command mustn't replace the collection, or any other file that isn't an index.
  claim before file_changes.save_by_writer(path: saved) {
    last index_file.is_replaceable(saved) returned true
  }

  // Reading and writing can take any time, and a file may arrive meanwhile. So the target also has
  // to pass after the last write, and before the save replaces it.
  claim if succeeds {
    after Writer.add returned _ { index_file.is_replaceable(target) returned true }
      and after Writer.rewrite returned _ { index_file.is_replaceable(target) returned true }
  }

  claim before index_file.is_replaceable(_) { file_changes.save_by_writer never returned _ }
  claim never uses files except [
    files.read,
    file_changes.save_by_writer,
    Writer.add,
    Writer.rewrite,
    Writer.sync,
  ]

  tally = index.build(source, target)
  for overflow in tally.overflows {
    others = if overflow.count > 1 { " and {overflow.count - 1} more" } else { "" }
    warn("overflow in {overflow.name}, at term {overflow.first}{others}")
  }

  warn_of_overflows(tally.overflow_count)
  Console.print(
    "indexed {tally.term_count().with_noun("term")} in {tally.sequence_count.with_noun("sequence")}"
  )
  0
}

fn find_terms(path: Path, words: [Text]) -> u8 {
  // A query changes no file. It reports the overflows, and prints what it found unless that's
  // nothing.
  claim never uses files except [files.read]
  claim if succeeds {
    any formats.find(_, _) returned found {
      warn_of_overflows(count: found.overflow_count) called
        and (result == 1) == found.matches.all_lines().is_empty()
    }
  }

  claim if succeeds and result != 1 { Report.print returned _ }
  claim before Report.print(report) {
    last formats.find returned found and identical(report, found.matches)
  }

  claim before formats.find(_, _) { terms.has_no_blank(words) }

  query = terms.parse_query(terms.join_arguments(words))

  // Everything is read before anything is printed, so damage can't leave half an answer.
  formats.Answer { matches, overflow_count } = formats.find(io.open(path), query)
  warn_of_overflows(overflow_count)
  if not ranking.can_transform(query) { warn("it takes 3 terms to find shifted or scaled matches") }
  if matches.is_empty() { return io.report(1, "seqfind: no match") }

  _ = matches.print()
  0
}

fn find_near(path: Path, words: [Text]) -> u8 {
  claim never uses files except [files.read]
  claim before near_search.find(_, _) { terms.has_no_blank(words) }

  query = Query.of(terms.parse_partial_query(terms.join_arguments(words)))
    else return io.report(2, "seqfind: it takes five known terms to find a near match")

  // As for `find`, everything is read before anything is printed.
  source = formats.open_for(:near, io.open(path))
  lines = near_search.find(source, query)
  warn_of_overflows(source.overflow_count)
  if lines.is_empty() { return io.report(1, "seqfind: no match") }

  io.with_stdout(print => for line in lines { print(line.text) })
  0
}

fn show_sequence(path: Path, name: Str, from_word: Str) -> u8 {
  // Showing changes no file. All that it prints is the line for this name and this FROM.
  claim never uses files except [files.read]
  claim if succeeds and result != 0 { io.printed() == "" }
  claim if succeeds and result == 0 {
    any lookup.find(_, wanted) returned sequence {
      wanted == name.bytes
        and excerpt.parse_from(from_word) is some(from)
        and io.printed() == "{Excerpt.of(sequence, from).line(name)}\n"
    }
  }

  // It warns just if the sequence has an overflow from FROM on. An index in the second format
  // may have other warnings, though only for a sequence that's in it.
  claim if succeeds {
    every lookup.find(searched, _) returned sequence {
      excerpt.parse_from(from_word) is some(from)
        and ((searched.format is :second and sequence.size > 0)
          or (warn called) == any at in from - 1..sequence.size { sequence[at] is none })
    }
  }

  from = excerpt.parse_from(from_word)
    else return io.report(2, "seqfind: FROM has to be an integer of 1 or more")

  source = formats.open_for(:show, io.open(path))
  stored = lookup.find(source, name)
  shown = Excerpt.of(stored, from)
  if shown.warning(formats.unmarked_overflows(source, stored)) is some(message) { warn(message) }

  if shown.terms.is_empty() {
    return if shown.omission is none { io.report(1, "seqfind: nothing to show") } else { 2 }
  }

  Console.print(shown.line(name))
  0
}

fn warn_of_overflows(count: Int) {
  if count == 0 { return }
  warn("overflow: searches leave out {count.with_noun("term")} too large for 64 bits")
}

fn run_arguments() -> u8 {
  // If `read` printed the help, it would end the program before `run` could check the output.
  command = cli.read<Command>("seqfind", prints_help: false) catch e { return cli.report(e) }
  match command {
    :index(source, target) => build_index(source.path(), target.path())
    :find(source, words) => find_terms(source.path(), words)
    :near(source, words) => find_near(source.path(), words)
    :show(source, name, from) => show_sequence(source.path(), name.text(), from else "1")
  }
}

fn run() -> u8 {
  exit_code = run_arguments()
  io.with_stdout(_ => {})  // This flushes what was printed, and fails if any of it was lost.
  exit_code
}

fn main() -> u8 {
  run() catch e {
    message = match e {
      collection.Refusal(refusal) => "{refusal}"
      terms.SyntaxError(error) => "{error}"
      terms.QueryError(error) => "{error}"
      formats.TooOld(refusal) => "{refusal}"
      index_file.Problem(problem) => "{problem.message}"
      io.Error(error) => "{error}"
    }

    io.report(2, "seqfind: {system.unquoted_line(message)}")
  }
}
