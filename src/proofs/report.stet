part of report

// Whether the stretches take the keys below `key` and the ranks below `rank`, each where the last
// of its sort left off. A stretch has one kind, which for a large one is that of the last key.
spec fn Report.have_reached(self, stretches: [Stretch], key: Int, rank: Int) -> Bool {
  latest = stretches.last() else return key == 0 and rank == 0
  earlier = stretches[..stretches.size - 1]
  match latest {
    :small(first, last) => first <= last
      and key == last + 1
      and first >> 62 == last >> 62
      and @have_reached(earlier, first, rank)
    :large(from, to) => 0 <= from <= to <= @large.size
      and rank == to
      and (every at in from..to { (Int(@large[at].formula.kind()) + 1) << 62 == key })
      and @have_reached(earlier, key, from)
  }
}

proof fn segment_splits(segment: Findings, entries: [Entry], middle: Int, to: Int, line: Line) {
  require 0 <= middle <= to
  claim entries
      .filter(entry => 0 <= entry.found.key() < to)
      .map(entry => line_of(segment, entry))
      .count_of(line)
    == entries
        .filter(entry => 0 <= entry.found.key() < middle)
        .map(entry => line_of(segment, entry))
        .count_of(line)
      + entries
        .filter(entry => middle <= entry.found.key() < to)
        .map(entry => line_of(segment, entry))
        .count_of(line)

  if entries.size > 0 {
    segment_splits(segment, entries[..entries.size - 1], middle, to, line)
  }
}

proof fn keys_split(segments: [Findings], middle: Int, to: Int, line: Line) {
  require 0 <= middle <= to
  claim segments.flat_map(segment => segment_between(segment, 0, to)).count_of(line)
    == segments.flat_map(segment => segment_between(segment, 0, middle)).count_of(line)
      + segments.flat_map(segment => segment_between(segment, middle, to)).count_of(line)

  if segments.last() is some(last) {
    keys_split(segments[..segments.size - 1], middle, to, line)
    segment_splits(last, last.entries, middle, to, line)
  }
}

proof fn reached_count(report: Report, stretches: [Stretch], key: Int, rank: Int, line: Line) {
  require report.have_reached(stretches, key, rank)
  claim stretches.flat_map(stretch => report.lines_in(stretch)).count_of(line)
    == report.lines_between(0, key).count_of(line) + report.large_lines(0, rank).count_of(line)

  if stretches.last() is some(latest) {
    earlier = stretches[..stretches.size - 1]
    if latest is :small(first, _) {
      reached_count(report, earlier, first, rank, line)
      keys_split(report.segments, first, key, line)
    }

    if latest is :large(from, to) { reached_count(report, earlier, key, from, line) }
  }
}

proof fn reached_lines(report: Report, stretches: [Stretch], key: Int, rank: Int) {
  require report.have_reached(stretches, key, rank)

  spec taken = stretches.flat_map(stretch => report.lines_in(stretch))
  spec wanted = report.lines_between(0, key) + report.large_lines(0, rank)
  claim is_permutation(taken, wanted)

  prove every line in taken + wanted { taken.count_of(line) == wanted.count_of(line) } by {
    reached_count(report, stretches, key, rank, line)
  }
}

proof fn all_keys_are_in_range(report: Report) {
  claim report.lines_between(0, 1 << 64) + report.large_lines(0, report.large.size)
    == report.all_lines()
}

proof fn kinds_between(segments: [Findings], from: Int, to: Int) {
  claim every line in segments.flat_map(segment => segment_between(segment, from, to)) {
    kind_of(line) << 62 < to and from < (kind_of(line) + 1) << 62
  }

  if segments.last() is some(last) { kinds_between(segments[..segments.size - 1], from, to) }
}

proof fn reached_kinds(report: Report, stretches: [Stretch], key: Int, rank: Int) {
  require report.have_reached(stretches, key, rank)
  claim every stretch in stretches {
    every line in report.lines_in(stretch) { kind_of(line) << 62 < key }
  }

  claim report.are_in_order(stretches)

  if stretches.last() is some(latest) {
    before = stretches[..stretches.size - 1]
    if latest is :small(first, _) {
      reached_kinds(report, before, first, rank)
      kinds_between(report.segments, first, key)
    }

    if latest is :large(from, _) { reached_kinds(report, before, key, from) }
  }
}

proof fn text_joins(first: [Line], second: [Line]) {
  claim text_of(first + second) == text_of(first) + text_of(second)
}

proof fn bundles_are_ranked(segment: Findings) {
  claim every later in 0..segment.bundles.size, earlier in 0..later {
    segment.bundles[earlier].key() <= segment.bundles[later].key()
  }

  prove every bundle in 0..segment.bundles.size {
    segment.entries[segment.bounds[bundle]].found == segment.bundles[bundle]
  }
}

proof fn bundles_join(segment: Findings, from: Int, to: Int) {
  require 0 <= from <= to < segment.bundles.size
  claim lines_of_bundles(segment, from, to + 1)
    == lines_of_bundles(segment, from, to) + lines_of_bundles(segment, to, to + 1)
}

// The bundles whose keys are in a range have just the entries whose keys are.
proof fn bundles_between(segment: Findings, from: Int, to: Int, low: Int, high: Int) {
  require 0 <= from <= to <= segment.bundles.size
  require every bundle in 0..segment.bundles.size {
    (from <= bundle < to) == (low <= segment.bundles[bundle].key() < high)
  }

  claim lines_of_bundles(segment, from, to) == segment_between(segment, low, high)

  (start, end) = (Int(segment.bounds[from]), Int(segment.bounds[to]))
  prove every count in 0..segment.bundles.size + 1 {
    every at in 0..Int(segment.bounds[count]) {
      (start <= at < end) == (low <= segment.entries[at].found.key() < high)
    }
  }

  filter_is_slice(segment.entries, start, end, low, high)
}

proof fn filter_is_slice(entries: [Entry], start: Int, end: Int, low: Int, high: Int) {
  require 0 <= start <= end <= entries.size
  require every at, entry in entries { (start <= at < end) == (low <= entry.found.key() < high) }
  claim entries.filter(entry => low <= entry.found.key() < high) == entries[start..end]

  rest = entries.size - 1
  if rest >= 0 {
    filter_is_slice(entries[..rest], min(start, rest), min(end, rest), low, high)
  }
}

spec fn small_matches(segments: [Findings]) -> [Match] {
  segments.flat_map(segment => segment.entries.map(entry => entry.full()))
}

proof fn matches_split(segments: [Findings], found: Match) {
  claim segments.flat_map(segment => segment.matches()).count_of(found)
    == small_matches(segments).count_of(found)
      + segments.flat_map(each => each.large).count_of(found)

  if segments.size > 0 { matches_split(segments[..segments.size - 1], found) }
}

proof fn lines_have_matches(segments: [Findings]) {
  claim matches_of(
    segments.flat_map(segment => segment.entries.map(entry => line_of(segment, entry)))
  ) == small_matches(segments)

  if segments.last() is some(last) { lines_have_matches(segments[..segments.size - 1]) }
}

proof fn nothing_is_dropped(report: Report, given: [Findings], emptied: [Findings]) {
  require given.size == emptied.size,
    every at in 0..given.size { emptied[at].entries == given[at].entries }
  require identical(report.segments, emptied.filter(segment => not segment.bundles.is_empty()))
  require is_permutation(report.large, given.flat_map(each => each.large))

  spec kept = matches_of(report.all_lines())
  spec wanted = given.flat_map(segment => segment.matches())
  claim is_permutation(kept, wanted)

  lines_have_matches(report.segments)
  filter_flat_map(
    emptied,
    segment => not segment.bundles.is_empty(),
    segment => segment.entries.map(entry => entry.full()),
  )
  flat_map_same(
    emptied,
    segment => segment.entries.map(entry => entry.full()),
    given,
    segment => segment.entries.map(entry => entry.full()),
  )
  prove every found in kept + wanted { kept.count_of(found) == wanted.count_of(found) } by {
    matches_split(given, found)
  }
}

proof fn passages_in_order(report: Report, stretches: [Stretch], passages: [List<Line>]) {
  require report.are_written(stretches, passages), report.are_in_order(stretches)

  spec lines = passages.flat_map(each => each)
  claim is_permutation(lines, stretches.flat_map(stretch => report.lines_in(stretch)))
  claim has_kinds_in_order(matches_of(lines))

  wanted = stretches.map(stretch => report.lines_in(stretch))
  permutation_flat_map(passages, wanted, each => each)
  flat_map_same(wanted, each => each, stretches, stretch => report.lines_in(stretch))
  rest = stretches.size - 1
  if rest >= 0 {
    passages_in_order(report, stretches[..rest], passages[..rest])
    earlier = passages[..rest].flat_map(each => each)
    permutation_has_same_items(passages[rest], report.lines_in(stretches[rest]))
    permutation_has_same_items(
      earlier,
      stretches[..rest].flat_map(stretch => report.lines_in(stretch)),
    )
    prove lines == earlier + passages[rest]
    prove every one in earlier, other in passages[rest] { kind_of(one) <= kind_of(other) }
    prove every one in passages[rest], other in passages[rest] { kind_of(one) <= kind_of(other) }
  }
}
