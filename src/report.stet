// Ranks the matches from all of the segments, and writes their lines. The ranking is cut into
// *stretches*, each of which one core can gather, sort and write by itself.
import cores
import io
import sorted/numbers
import ./findings { Findings }
import ./formula { Kind }
import ./ranking { Match }
import ./small_match { SmallMatch, ranked_order }

// A range of the small matches' keys, or of the large matches' ranks.
type Stretch = small(first: u64, last: u64) | large(from: Int, to: Int)

pub type Report {
  segments: List<Findings> = [],
  large: List<Match> = [],
  large_names: Map<u32, Text> = Map(),
}

// The segments are in the collection's order.
pub fn Report.new(take segments: List<Findings>) -> Report {
  var report = Report {}
  for edit segment in segments {
    report.large.append(segment.large.take())
    for sequence, name in segment.large_names { report.large_names[sequence] = name }
    segment.large_names = Map()
  }

  ranking.rank(edit report.large)
  report.segments = segments.into_filtered(segment => not segment.runs.is_empty())
  report
}

pub fn Report.of_ranked(take matches: List<Match>, take names: Map<u32, Text>) -> Report {
  Report { large: matches, large_names: names }
}

pub fn Report.is_empty(self) -> Bool { @segments.is_empty() and @large.is_empty() }

const lines_per_stretch = 4096

pub fn Report.print(self) {
  stretches = @stretches(max(lines_per_stretch, 32 * @segments.size))
  if stretches.size <= Kind.all.size {
    io.with_stdout(print => for stretch in stretches { print(@lines(stretch)) })
    return
  }

  cores.fold(
    stretches,
    :in_order,
    (),
    stretch => @lines(stretch),
    (edit _, take lines) => { io.with_stdout(print => print(lines)) },
  )
}

const samples_per_stretch = 16

// Each stretch has about `size` matches, going by a sample of the keys.
fn Report.stretches(self, size: Int) -> List<Stretch> {
  var samples = List<u64>(), at = 0
  for segment in @segments {
    while at < segment.name_numbers.size {
      samples.push(segment.key_at(at))
      at += size.ceil_div(samples_per_stretch)
    }

    at -= segment.name_numbers.size
  }

  numbers.sort_u64s(edit samples)
  cuts = samples.chunks(samples_per_stretch).filter_map(keys => keys.get(samples_per_stretch - 1))

  var stretches = List<Stretch>()
  for kind in Kind.all {
    var first = small_match.first_key(kind)
    last = small_match.last_key(kind)
    for cut in cuts {
      if not (first <= cut < last) { continue }
      stretches.push(:small(first, cut))
      first = cut + 1
    }

    stretches.push(:small(first, last))
    end = @large.partition_point(found => Int(found.formula.kind()) <= Int(kind))
    for from in @large.partition_point(
      found => Int(found.formula.kind()) < Int(kind)
    )..end by size {
      stretches.push(:large(from, min(from + size, end)))
    }
  }

  stretches
}

fn Report.lines(self, stretch: Stretch) -> List<u8> {
  match stretch {
    :small(first, last) => @small_lines(first, last)
    :large(from, to) => @large[from..to].flat_map(found => {
      found.line(@large_names[found.location.sequence]).into_bytes()
    })
  }
}

const usual_line_size = 64

simd fn Report.small_lines(self, first: u64, last: u64) -> List<u8> {
  var keys = List<u64>(), sources = List<(u32, u32)>(), line_count = 0
  for number, segment in @segments {
    from = segment.runs.partition_point(run => run.key() < first)
    var to = from
    for run in segment.runs[from..] {
      key = run.key()
      if key > last { break }
      keys.push(key)
      sources.push((u32(number), u32(to)))
      to += 1
    }

    line_count += segment.bounds[to] - segment.bounds[from]
  }

  var out = List<u8>(), ending = List<u8>(), written: SmallMatch? = none
  out.reserve_exact(line_count * usual_line_size)
  for at in ranked_order(keys) {
    (number, run) = sources[at]
    segment = @segments[number]
    if segment.runs[run] != written {
      written = segment.runs[run]
      ending.clear()
      segment.runs[run].write_rest_of_line(edit ending)
    }

    for name_number in segment.name_numbers[segment.bounds[run]..segment.bounds[run + 1]] {
      out.extend(segment.names.get(name_number))
      out.extend(ending)
    }
  }

  out
}
