// One segment's matches.
import ./names { Names }
import ./ranking { Match }
import ./small_match { SmallMatch }

// The small matches are ranked, with ties in the collection's order. Neighbors that differ only in
// their sequence make a *run*, and run r has the names `name_numbers[bounds[r]..bounds[r + 1]]`.
pub data Findings {
  runs: List<SmallMatch> = [],
  bounds: List<u32> = [],
  name_numbers: List<u32> = [],
  names: Names,
  large: List<Match>,
  large_names: Map<u32, Text>,
}

// The small matches in one record.
type Group { sequence: u32, name_number: u32, from: Size, to: Size }

// Findings in the order that they're found, a record at a time.
pub type Draft {
  small: List<SmallMatch> = [],
  groups: List<Group> = [],
  names: Names = Names.new(),
  large: List<Match> = [],
  large_names: Map<u32, Text> = Map(),
}

pub fn Draft.new(expected_count: Size) -> Draft {
  var draft = Draft {}
  draft.small.reserve_exact(expected_count)
  draft
}

pub inline fn Draft.add_small(edit self, found: SmallMatch) { @small.push(found) }

pub fn Draft.add_large(edit self, found: Match) { @large.push(found) }

pub fn Draft.count(self) -> Int { @small.size + @large.size }

// Says whose the matches since the last call were. A sequence's records come together, and its name
// may be stored far from the later ones, so `add_name` is only called for the first.
pub inline fn Draft.end_record<E>(edit self, sequence: u32, add_name: fn(edit Names) fails E) {
  if @groups.last()?.sequence != sequence { add_name(edit @names) }
  name_number = u32(@names.count() - 1)
  @groups.push(Group { sequence, name_number, from: @groups.last()?.to else 0, to: @small.size })
  if @large.last()?.location.sequence == sequence and not @large_names.has(sequence) {
    @large_names[sequence] = @names.get(name_number).utf8() else panic("names are added as text")
  }
}

pub fn Draft.finish(take self) -> Findings {
  Draft { small, groups, names, large, large_names } = take self
  var findings = Findings { names, large, large_names }
  if small.is_empty() { return findings }

  // Records are stored by their width, so ties first have to be put back in the collection's order.
  var keys = List<u64>(), sources = List<(u32, u32)>()
  keys.reserve_exact(small.size)
  sources.reserve_exact(small.size)
  for at in small_match.ranked_order(groups.map(group => u64(group.sequence))) {
    Group { name_number, from, to, .. } = groups[at]
    for position in from..to {
      keys.push(small[position].key())
      sources.push((u32(position), name_number))
    }
  }

  findings.name_numbers.reserve_exact(small.size)
  for rank, at in small_match.ranked_order(keys) {
    (position, name_number) = sources[at]
    findings.name_numbers.push(name_number)
    if findings.runs.last() == small[position] { continue }
    findings.runs.push(small[position])
    findings.bounds.push(u32(rank))
  }

  findings.bounds.push(u32(small.size))
  findings
}

// The key of the small match at a rank.
pub fn Findings.key_at(self, rank: Int) -> u64 {
  @runs[@bounds.partition_point(bound => bound <= rank) - 1].key()
}
