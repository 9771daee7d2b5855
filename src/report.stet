// Ranks the matches from all of the segments, and writes their lines. The ranking is cut into
// *stretches*, each of which one core can gather, sort and write by itself.
part proofs/report

import cores
import io
import sorted/numbers
import ./findings { Entry, Findings }
import ./formula { Kind }
import ./ranking { Match, has_kinds_in_order, rest_of_line }
import ./reordering { pieces_reordered, ranking_reorders }
import ./small_match { SmallMatch, ranked_order }

// A range of the small matches' keys, or of the large matches' ranks.
type Stretch = small(first: u64, last: u64) | large(from: Int, to: Int)

pub type Report {
  segments: List<Findings> = [],
  large: List<Match> = [],
  large_names: Map<u32, Text> = Map(),
}
  claim has_kinds_in_order(@large)
  claim every segment in @segments { segment.entries.size > 0 }

// A match, and the name that it's printed with.
pub spec data Line { name: List<u8>, found: Match }

pub spec fn matches_of(lines: [Line]) -> [Match] { lines.map(line => line.found) }

pub spec fn text_of(lines: [Line]) -> [u8] {
  lines.flat_map(line => line.name + rest_of_line(line.found.formula, line.found.location.skipped))
}

spec fn line_of(segment: Findings, entry: Entry) -> Line {
  Line { name: segment.names.name(entry.name_number), found: entry.full() }
}

// The lines of the small matches whose keys are in `from..to`, in no particular order.
spec fn Report.lines_between(self, from: Int, to: Int) -> [Line] {
  @segments.flat_map(segment => segment_between(segment, from, to))
}

spec fn segment_between(segment: Findings, from: Int, to: Int) -> [Line] {
  segment.entries
    .filter(entry => from <= entry.found.key() < to)
    .map(entry => line_of(segment, entry))
}

// The lines of the large matches whose ranks are in `from..to`.
spec fn Report.large_lines(self, from: Int, to: Int) -> [Line] {
  if not (0 <= from <= to <= @large.size) { return [] }
  @large[from..to].map(found => Line {
    name: @large_names.get(found.location.sequence) else "",
    found,
  })
}

// Every match's line, in no particular order.
pub spec fn Report.all_lines(self) -> [Line] {
  @segments.flat_map(segment => segment.entries.map(entry => line_of(segment, entry)))
    + @large_lines(0, @large.size)
}

spec fn Report.lines_in(self, stretch: Stretch) -> [Line] {
  match stretch {
    :small(first, last) => @lines_between(first, last + 1)
    :large(from, to) => @large_lines(from, to)
  }
}

spec fn kind_of(line: Line) -> Int { Int(line.found.formula.kind()) }

// Whether each stretch has one kind of match, which is no better than an earlier stretch's.
spec fn Report.are_in_order(self, stretches: [Stretch]) -> Bool {
  every later in 0..stretches.size, earlier in 0..=later {
    every one in @lines_in(stretches[earlier]), other in @lines_in(stretches[later]) {
      kind_of(one) <= kind_of(other)
    }
  }
}

// The segments are in the collection's order.
pub fn Report.new(take segments: List<Findings>) -> Report {
  claim is_permutation(
    matches_of(result.all_lines()),
    segments.flat_map(segment => segment.matches()),
  )

  spec given = segments
  var large = List<Match>(), large_names = Map<u32, Text>()
  for done, edit segment in segments {
    invariant large == given[..done].flat_map(each => each.large)

    large.append(segment.large.take())
    for sequence, name in segment.large_names { large_names[sequence] = name }
    segment.large_names = Map()
  }

  ranking.rank(edit large)
  spec emptied = segments
  segments.retain(segment => not segment.bundles.is_empty())
  report = Report { segments, large, large_names }
  proof nothing_is_dropped(report, given, emptied)
  report
}

pub fn Report.of_ranked(take matches: List<Match>, take names: Map<u32, Text>) -> Report {
  proved require has_kinds_in_order(matches)
  claim matches_of(result.all_lines()) == matches

  Report { large: matches, large_names: names }
}

pub fn Report.is_empty(self) -> Bool {
  claim result == @all_lines().is_empty()

  @segments.is_empty() and @large.is_empty()
}

const lines_per_stretch = 4096

// The lines that have been printed, a passage at a time. It takes no memory.
pub type Printout { passages: ProofOnly<List<List<Line>>> = proof_only([]) }

pub spec fn Printout.lines(self) -> [Line] { @passages.flat_map(lines => lines) }

fn Printout.print(edit self, take passage: Passage) {
  claim if succeeds { io.printed() == text_of(passage.lines) }
  claim if succeeds { @passages == old @passages + [passage.lines] }

  io.with_stdout(print => print(passage.text))
  @passages = proof_only(@passages + [passage.lines])
}

pub fn Report.print(self) -> Printout {
  // Each match is printed once, and none is ahead of one of a better kind.
  claim if succeeds { is_permutation(result.lines(), @all_lines()) }
  claim if succeeds { has_kinds_in_order(matches_of(result.lines())) }
  claim never uses Stdout except [Printout.print]

  stretches = @stretches(max(lines_per_stretch, 32 * @segments.size))
  printout = @print_stretches(stretches)
  proof passages_in_order(self, stretches, printout.passages)
  printout
}

spec fn Report.are_written(self, stretches: [Stretch], passages: [List<Line>]) -> Bool {
  passages.size == stretches.size
    and every at, stretch in stretches { is_permutation(passages[at], @lines_in(stretch)) }
}

fn Report.print_stretches(self, stretches: [Stretch]) -> Printout {
  claim if succeeds { @are_written(stretches, result.passages) }

  if stretches.size > Kind.all.size {
    return cores.fold(stretches, :in_order, Printout {}, stretch => @write(stretch), Printout.print)
  }

  var printout = Printout {}
  for stretch in stretches { printout.print(@write(stretch)) }

  printout
}

const samples_per_stretch = 16

// Each stretch has about `size` matches.
fn Report.stretches(self, size: Int) -> List<Stretch> {
  require size > 0

  // Each match is in just one stretch, and none is in a later stretch than a match of a worse kind.
  claim is_permutation(result.flat_map(stretch => @lines_in(stretch)), @all_lines())
  claim @are_in_order(result)

  cuts = @sample_cuts(size)
  var stretches = List<Stretch>(), rank = 0
  for number, kind in Kind.all {
    // The stretches so far have just the matches of the better kinds.
    invariant @have_reached(stretches, number << 62, rank)
    invariant every at in 0..@large.size {
      (at < rank) == (Int(@large[at].formula.kind()) < number)
    }

    invariant 0 <= rank <= @large.size

    var first = small_match.first_key(kind)
    last = small_match.last_key(kind)
    for cut in cuts {
      invariant @have_reached(stretches, first, rank) and number << 62 <= first <= last

      if not (first <= cut < last) { continue }
      stretches.push(:small(first, cut))
      first = cut + 1
    }

    stretches.push(:small(first, last))
    end = @large.partition_point(found => Int(found.formula.kind()) <= Int(kind))
    spec start = rank
    while rank < end {
      invariant @have_reached(stretches, last + 1, rank) and start <= rank <= end

      to = min(rank + size, end)
      stretches.push(:large(rank, to))
      rank = to
    }
  }

  proof {
    reached_lines(self, stretches, 1 << 64, rank)
    all_keys_are_in_range(self)
    reached_kinds(self, stretches, 1 << 64, rank)
  }

  stretches
}

// Keys that have about `size` matches between them, going by a sample. Any keys would be correct.
fn Report.sample_cuts(self, size: Int) -> List<u64> {
  var samples = List<u64>(), at = 0
  for segment in @segments {
    while at < segment.name_numbers.size {
      samples.push(segment.key_at(at))
      at += size.ceil_div(samples_per_stretch)
    }

    at -= segment.name_numbers.size
  }

  numbers.sort_u64s(edit samples)
  samples.chunks(samples_per_stretch).filter_map(keys => keys.get(samples_per_stretch - 1))
}

// Some output, and the lines that it's made of.
type Passage { text: List<u8>, lines: ProofOnly<List<Line>> }
  claim @text == text_of(@lines)

fn Report.write(self, stretch: Stretch) -> Passage {
  claim is_permutation(result.lines, @lines_in(stretch))

  match stretch {
    :small(first, last) => @write_small(first, last)
    :large(from, to) => @write_large(from, to)
  }
}

fn Report.write_large(self, from: Int, to: Int) -> Passage {
  claim result.lines == @large_lines(from, to)

  var text = List<u8>()
  for found in @large[from..to] {
    text.extend(found.line(@large_names[found.location.sequence]))
  }

  Passage { text, lines: proof_only(@large_lines(from, to)) }
}

// A segment's number, and the number of one of its bundles.
data BundleId { segment: u32, bundle: u32 }

spec fn Report.bundle_lines(self, id: BundleId) -> [Line] {
  segment = @segments.get(id.segment) else return []
  lines_of_bundles(segment, id.bundle, id.bundle + 1)
}

spec fn lines_of_bundles(segment: Findings, from: Int, to: Int) -> [Line] {
  if not (0 <= from <= to <= segment.bundles.size) { return [] }
  segment.entries[segment.bounds[from]..segment.bounds[to]].map(entry => line_of(segment, entry))
}

const usual_line_size = 64

simd fn Report.write_small(self, first: u64, last: u64) -> Passage {
  claim is_permutation(result.lines, @lines_between(first, last + 1))

  (keys, ids, line_count) = @find_bundles(first, last)
  spec given = keys
  order = ranked_order(keys)
  spec ranked = order.map(at => ids[at])
  proof {
    ranking_reorders(order, given, ids, ranked)
    pieces_reordered(ranked, ids, id => @bundle_lines(id))
  }

  var text = List<u8>(), ending = List<u8>(), written: SmallMatch? = none
  text.reserve_exact(line_count * usual_line_size)
  for done, at in order {
    invariant text == text_of(ranked[..done].flat_map(id => @bundle_lines(id)))
    invariant if written is some(found) {
      ending == rest_of_line(found.formula.full(), found.skipped)
    }

    bundle = ids[at].bundle
    segment = @segments[ids[at].segment]
    if segment.bundles[bundle] != written {
      written = segment.bundles[bundle]
      ending.clear()
      segment.bundles[bundle].write_rest_of_line(edit ending)
    }

    write_bundle(segment, bundle, ending, edit text)
    proof text_joins(ranked[..done].flat_map(id => @bundle_lines(id)), @bundle_lines(ranked[done]))
  }

  Passage { text, lines: proof_only(ranked.flat_map(id => @bundle_lines(id))) }
}

// Returns the key and the id of each bundle whose key is in `first..=last`, and their count of
// lines.
inline fn Report.find_bundles(self, first: u64, last: u64) -> (List<u64>, List<BundleId>, Int) {
  claim result.0.size == result.1.size
  claim result.1.flat_map(id => @bundle_lines(id)) == @lines_between(first, last + 1)

  var keys = List<u64>(), ids = List<BundleId>(), line_count = 0
  for number, segment in @segments {
    invariant keys.size == ids.size
    invariant ids.flat_map(id => @bundle_lines(id))
      == @segments[..number].flat_map(each => segment_between(each, first, last + 1))

    proof bundles_are_ranked(segment)
    from = segment.bundles.partition_point(bundle => bundle.key() < first)
    var to = from
    spec before = ids.flat_map(id => @bundle_lines(id))
    while to < segment.bundles.size {
      invariant keys.size == ids.size and from <= to <= segment.bundles.size
      invariant every bundle in from..to { segment.bundles[bundle].key() <= last }
      invariant ids.flat_map(id => @bundle_lines(id))
        == before + lines_of_bundles(segment, from, to)

      key = segment.bundles[to].key()
      if key > last { break }
      proof bundles_join(segment, from, to)
      keys.push(key)
      ids.push(BundleId { segment: u32(number), bundle: u32(to) })
      to += 1
    }

    proof bundles_between(segment, from, to, first, last + 1)
    line_count += segment.bounds[to] - segment.bounds[from]
  }

  (keys, ids, line_count)
}

inline fn write_bundle(segment: Findings, bundle: u32, ending: [u8], edit text: List<u8>) {
  proved require bundle < segment.bundles.size
  proved require ending
    == rest_of_line(segment.bundles[bundle].formula.full(), segment.bundles[bundle].skipped)
  claim text == old text + text_of(lines_of_bundles(segment, bundle, bundle + 1))

  for done, name_number in segment.name_numbers[
    segment.bounds[bundle]..segment.bounds[bundle + 1]
  ] {
    invariant text == old text + text_of(lines_of_bundles(segment, bundle, bundle + 1)[..done])

    text.extend(segment.names.get(name_number))
    text.extend(ending)
  }
}
