// Ranks the matches from all of the segments, and writes their lines. The ranking is cut into
// *stretches*, each of which one core can gather, sort and write by itself.
part proofs/report

import cores
import io
import sorted/numbers
import ./findings { Entry, Findings }
import ./formula { Kind }
import ./ranking { Match, has_kinds_in_order, rest_of_line }
import ./small_match { SmallMatch, ranked_order }

// A range of the small matches' keys, or of the large matches' ranks.
type Stretch = small(first: u64, last: u64) | large(from: Int, to: Int)

pub type Report {
  segments: List<Findings> = [],
  large: List<Match> = [],
  large_names: Map<u32, Text> = Map(),
}
  claim has_kinds_in_order(@large)

// A match, and the name that it's printed with.
pub spec data Line { name: List<u8>, found: Match }

spec fn line_of(segment: Findings, entry: Entry) -> Line {
  Line { name: segment.names.name(entry.name_number), found: entry.full() }
}

// The lines of the small matches whose keys are in `from..to`, in no particular order.
spec fn Report.lines_between(self, from: Int, to: Int) -> [Line] {
  @segments.flat_map(segment => segment_between(segment, from, to))
}

spec fn segment_between(segment: Findings, from: Int, to: Int) -> [Line] {
  segment.entries
    .filter(entry => from <= entry.found.key() < to)
    .map(entry => line_of(segment, entry))
}

// The lines of the large matches whose ranks are in `from..to`.
spec fn Report.large_lines(self, from: Int, to: Int) -> [Line] {
  if not (0 <= from <= to <= @large.size) { return [] }
  @large[from..to].map(found => Line {
    name: @large_names.get(found.location.sequence) else "",
    found,
  })
}

// Every match's line, in no particular order.
pub spec fn Report.all_lines(self) -> [Line] {
  @segments.flat_map(segment => segment.entries.map(entry => line_of(segment, entry)))
    + @large_lines(0, @large.size)
}

spec fn Report.lines_in(self, stretch: Stretch) -> [Line] {
  match stretch {
    :small(first, last) => @lines_between(first, last + 1)
    :large(from, to) => @large_lines(from, to)
  }
}

spec fn kind_of(line: Line) -> Int { Int(line.found.formula.kind()) }

// The segments are in the collection's order.
pub fn Report.new(take segments: List<Findings>) -> Report {
  var large = List<Match>(), large_names = Map<u32, Text>()
  for edit segment in segments {
    large.append(segment.large.take())
    for sequence, name in segment.large_names { large_names[sequence] = name }
    segment.large_names = Map()
  }

  ranking.rank(edit large)
  Report {
    segments: segments.into_filtered(segment => not segment.runs.is_empty()),
    large,
    large_names,
  }
}

pub fn Report.of_ranked(take matches: List<Match>, take names: Map<u32, Text>) -> Report {
  proved require has_kinds_in_order(matches)

  Report { large: matches, large_names: names }
}

pub fn Report.is_empty(self) -> Bool { @segments.is_empty() and @large.is_empty() }

const lines_per_stretch = 4096

pub fn Report.print(self) {
  stretches = @stretches(max(lines_per_stretch, 32 * @segments.size))
  if stretches.size <= Kind.all.size {
    io.with_stdout(print => for stretch in stretches { print(@lines(stretch)) })
    return
  }

  cores.fold(
    stretches,
    :in_order,
    (),
    stretch => @lines(stretch),
    (edit _, take lines) => { io.with_stdout(print => print(lines)) },
  )
}

const samples_per_stretch = 16

// Each stretch has about `size` matches.
fn Report.stretches(self, size: Int) -> List<Stretch> {
  require size > 0

  // Each match is in just one stretch, and none is in a later stretch than a match of a worse kind.
  claim is_permutation(result.flat_map(stretch => @lines_in(stretch)), @all_lines())
  claim every later in 0..result.size, earlier in 0..=later {
    every one in @lines_in(result[earlier]), other in @lines_in(result[later]) {
      kind_of(one) <= kind_of(other)
    }
  }

  cuts = @sample_cuts(size)
  var stretches = List<Stretch>(), rank = 0
  for number, kind in Kind.all {
    invariant @have_reached(stretches, number << 62, rank)
    invariant every at in 0..@large.size {
      (at < rank) == (Int(@large[at].formula.kind()) < number)
    }

    invariant 0 <= rank <= @large.size

    var first = small_match.first_key(kind)
    last = small_match.last_key(kind)
    for cut in cuts {
      invariant @have_reached(stretches, first, rank) and number << 62 <= first <= last

      if not (first <= cut < last) { continue }
      stretches.push(:small(first, cut))
      first = cut + 1
    }

    stretches.push(:small(first, last))
    end = @large.partition_point(found => Int(found.formula.kind()) <= Int(kind))
    spec start = rank
    while rank < end {
      invariant @have_reached(stretches, last + 1, rank) and start <= rank <= end

      to = min(rank + size, end)
      stretches.push(:large(rank, to))
      rank = to
    }
  }

  proof {
    reached_lines(self, stretches, 1 << 64, rank)
    all_keys_are_in_range(self)
    reached_kinds(self, stretches, 1 << 64, rank)
  }

  stretches
}

// Keys that have about `size` matches between them, going by a sample. Any keys would be correct.
fn Report.sample_cuts(self, size: Int) -> List<u64> {
  var samples = List<u64>(), at = 0
  for segment in @segments {
    while at < segment.name_numbers.size {
      samples.push(segment.key_at(at))
      at += size.ceil_div(samples_per_stretch)
    }

    at -= segment.name_numbers.size
  }

  numbers.sort_u64s(edit samples)
  samples.chunks(samples_per_stretch).filter_map(keys => keys.get(samples_per_stretch - 1))
}

fn Report.lines(self, stretch: Stretch) -> List<u8> {
  match stretch {
    :small(first, last) => @small_lines(first, last)
    :large(from, to) => @large[from..to].flat_map(found => {
      found.line(@large_names[found.location.sequence]).into_bytes()
    })
  }
}

const usual_line_size = 64

simd fn Report.small_lines(self, first: u64, last: u64) -> List<u8> {
  var keys = List<u64>(), sources = List<(u32, u32)>(), line_count = 0
  for number, segment in @segments {
    from = segment.runs.partition_point(run => run.key() < first)
    var to = from
    for run in segment.runs[from..] {
      key = run.key()
      if key > last { break }
      keys.push(key)
      sources.push((u32(number), u32(to)))
      to += 1
    }

    line_count += segment.bounds[to] - segment.bounds[from]
  }

  var out = List<u8>(), ending = List<u8>(), written: SmallMatch? = none
  out.reserve_exact(line_count * usual_line_size)
  for at in ranked_order(keys) {
    (number, run) = sources[at]
    segment = @segments[number]
    if segment.runs[run] != written {
      written = segment.runs[run]
      ending.clear()
      segment.runs[run].write_rest_of_line(edit ending)
    }

    for name_number in segment.name_numbers[segment.bounds[run]..segment.bounds[run + 1]] {
      out.extend(segment.names.get(name_number))
      out.extend(ending)
    }
  }

  out
}
