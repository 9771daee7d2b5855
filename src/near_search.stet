// Lists the sequences that a query nearly matches. Odd and unknown terms can spoil every one of a
// query's ratios, so this uses neither index, and tries each sequence in turn.
import cores
import io
import ./index { Index, Segment }
import ./index_file { Problem }
import ./near_line
import ./near_match { Query, Rank }
import ./records { Record }
import ./sequences { Walk, is_from_sequence }

// A sequence's best near match, and its number in the collection.
pub data Line { rank: Rank, sequence: u32, text: Text }

// Returns a line for each sequence that has a near match, with the best first.
pub fn find(source: Index, query: Query) -> List<Line> {
  claim never uses files except [files.read]

  var lines =
    cores.map(source.segments, segment => search_segment(source.file, segment, query)).flatten()
  lines.sort_by(line => (line.rank, line.sequence))
  lines
}

fn search_segment(file: io.File, segment: Segment, query: Query) -> List<Line> {
  // A line is written from the terms of just one sequence, which is the one that it names.
  claim before near_line.write(_, _, _, terms) {
    last Record.read_name(named) returned _ and every contents: List<u8> {
      if io.holds(file.name, contents) {
        is_from_sequence(terms, named.sequence, segment.part.bytes_in(contents))
      }
    }
  }

  var walk = Walk.new(file, segment), lines = List<Line>()
  while walk.advance() {
    invariant walk.is_in(file, segment)

    terms = walk.read_terms(file)
    found = query.best_in(terms) else continue
    name = walk.read_name(file)
    lines.push(Line {
      rank: found.rank(),
      sequence: segment.first_sequence.checked_add(walk.number()) else fail Problem.damaged,
      text: near_line.write(name, found, query, terms),
    })
  }

  lines
}
