// One segment's matches.
part proofs/findings

import ./names { Names }
import ./ranking { Location, Match }
import ./reordering { pieces_reordered, ranking_reorders }
import ./small_match { SmallMatch }

// What one small match stands for. Only proofs keep a list of these.
pub data Entry { sequence: u32, name_number: u32, found: SmallMatch }

pub spec fn Entry.full(self) -> Match {
  Match {
    location: Location { sequence: @sequence, skipped: @found.skipped },
    formula: @found.formula.full(),
  }
}

// The small matches are ranked, with ties in the collection's order. Neighbors that differ only in
// their sequence make a *bundle*, and bundle b has the names
// `name_numbers[bounds[b]..bounds[b + 1]]`.
pub type Findings {
  pub readonly bundles: List<SmallMatch> = [],
  pub readonly bounds: List<u32> = [0],
  pub readonly name_numbers: List<u32> = [],
  pub readonly entries: ProofOnly<List<Entry>> = proof_only([]),
  pub names: Names,
  pub large: List<Match>,
  pub large_names: Map<u32, Text>,
}
  claim is_ranked(@entries)
  claim are_bundles(@entries, @bundles, @bounds)
  claim @name_numbers == @entries.map(entry => entry.name_number)

pub spec fn Findings.matches(self) -> [Match] { @entries.map(entry => entry.full()) + @large }

pub spec fn is_ranked(entries: [Entry]) -> Bool {
  every later in 0..entries.size, earlier in 0..later {
    entries[earlier].found.key() <= entries[later].found.key()
  }
}

// Whether the bounds cut all of the entries into bundles, none of which is empty.
pub spec fn are_bundles(entries: [Entry], bundles: [SmallMatch], bounds: [u32]) -> Bool {
  bounds.size == bundles.size + 1
    and bounds[0] == 0
    and bounds[bundles.size] == entries.size
    and (every later in 0..bounds.size, earlier in 0..later { bounds[earlier] < bounds[later] })
    and every bundle in 0..bundles.size, at in 0..entries.size {
      if bounds[bundle] <= at < bounds[bundle + 1] { entries[at].found == bundles[bundle] }
    }
}

// The small matches in one record.
type Group { sequence: u32, name_number: u32, from: Size, to: Size }

spec fn Group.part_of(self, entries: [Entry]) -> [Entry] {
  if @from <= @to <= entries.size { entries[@from..@to] } else { [] }
}

// Findings in the order that they're found, a record at a time. A small match gets its entry when
// its record ends.
pub type Draft {
  pub readonly small: List<SmallMatch> = [],
  pub readonly entries: ProofOnly<List<Entry>> = proof_only([]),
  pub readonly large: List<Match> = [],
  groups: List<Group> = [],
  names: Names = Names.new(),
  large_names: Map<u32, Text> = Map(),
}
  claim @entries.size == (@groups.last()?.to else 0) and @entries.size <= @small.size
  claim every at in 0..@entries.size { @entries[at].found == @small[at] }
  claim are_groups(@entries, @groups)

spec fn are_groups(entries: [Entry], groups: [Group]) -> Bool {
  every number, group in groups {
    group.from == (if number == 0 { 0 } else { groups[number - 1].to })
      and group.from <= group.to <= entries.size
      and every at in group.from..group.to { entries[at].name_number == group.name_number }
  }
}

// Whether every record that has a small match has been ended.
pub spec fn Draft.is_ended(self) -> Bool { @entries.size == @small.size }

pub fn Draft.new(expected_count: Size) -> Draft {
  var draft = Draft {}
  draft.small.reserve_exact(expected_count)
  draft
}

pub inline fn Draft.add_small(edit self, found: SmallMatch) { @small.push(found) }

pub fn Draft.add_large(edit self, found: Match) { @large.push(found) }

pub fn Draft.count(self) -> Int { @small.size + @large.size }

// Says whose the matches since the last call were. A sequence's records come together, and its name
// may be stored far from the later ones, so `add_name` is only called for the first.
pub inline fn Draft.end_record<E>(edit self, sequence: u32, add_name: fn(edit Names) fails E) {
  claim @small == old @small and @large == old @large
  claim if succeeds { @is_ended() and (old @entries).is_prefix_of(@entries) }
  claim if succeeds {
    every at in old @entries.size..@entries.size { @entries[at].sequence == sequence }
  }

  if @groups.last()?.sequence != sequence { add_name(edit @names) }
  name_number = u32(@names.count() - 1)
  @groups.push(Group { sequence, name_number, from: @groups.last()?.to else 0, to: @small.size })
  @entries = proof_only(
    @entries + @small[@entries.size..].map(found => Entry { sequence, name_number, found })
  )

  if @large.last()?.location.sequence == sequence and not @large_names.has(sequence) {
    @large_names[sequence] = @names.get(name_number).utf8() else panic("names are added as text")
  }
}

pub fn Draft.finish(take self) -> Findings {
  proved require @is_ended()

  // Ranking a segment's matches loses none, and repeats none.
  claim is_permutation(result.entries, @entries) and result.large == @large

  Draft { small, entries, groups, names, large, large_names } = take self
  if small.is_empty() { return Findings { names, large, large_names } }

  (keys, origins) = in_collection_order(small, groups, entries)
  spec gathered = entries_at(origins, entries)
  spec given = keys
  order = small_match.ranked_order(keys)
  spec ranked = order.map(at => gathered[at])
  proof ranking_reorders(order, given, gathered, ranked)
  prove is_ranked(ranked)

  count = u32(small.size)
  var bundles = List<SmallMatch>(), bounds = List<u32>(), name_numbers = List<u32>()
  name_numbers.reserve_exact(small.size)
  for rank, at in order {
    invariant are_bundles(ranked[..rank], bundles, bounds + [u32(rank)])

    Origin { position, name_number } = origins[at]
    name_numbers.push(name_number)
    if bundles.last() == small[position] { continue }
    bundles.push(small[position])
    bounds.push(u32(rank))
  }

  bounds.push(count)
  Findings { bundles, bounds, name_numbers, entries: proof_only(ranked), names, large, large_names }
}

// A small match's position in its draft, and its name's number.
data Origin { position: u32, name_number: u32 }

spec fn entries_at(origins: [Origin], entries: [Entry]) -> [Entry] {
  require every origin in origins { origin.position < entries.size }

  origins.map(origin => entries[origin.position])
}

spec fn are_origins(keys: [u64], origins: [Origin], entries: [Entry]) -> Bool {
  keys.size == origins.size and every at, origin in origins {
    origin.position < entries.size
      and origin.name_number == entries[origin.position].name_number
      and keys[at] == entries[origin.position].found.key()
  }
}

// Records are stored by their width, so ties first have to be put back in the collection's order.
// Returns each match's key and origin.
inline fn in_collection_order(
  small: [SmallMatch],
  groups: [Group],
  entries: ProofOnly<List<Entry>>,
) -> (List<u64>, List<Origin>) {
  proved require entries.size == small.size, entries.size == (groups.last()?.to else 0)
  proved require every at in 0..entries.size { entries[at].found == small[at] }
  proved require are_groups(entries, groups)
  claim are_origins(result.0, result.1, entries)
  claim is_permutation(entries_at(result.1, entries), entries)

  var keys = List<u64>(), origins = List<Origin>()
  keys.reserve_exact(small.size)
  origins.reserve_exact(small.size)
  sequences = groups.map(group => u64(group.sequence))
  spec group_keys = sequences
  order = small_match.ranked_order(sequences)
  spec ordered = order.map(at => groups[at])
  for done, at in order {
    invariant are_origins(keys, origins, entries)
    invariant entries_at(origins, entries)
      == ordered[..done].flat_map(group => group.part_of(entries))

    Group { name_number, from, to, .. } = groups[at]
    spec before = entries_at(origins, entries)
    for position in from..to {
      invariant entries_at(origins, entries) == before + entries[from..position]

      keys.push(small[position].key())
      origins.push(Origin { position: u32(position), name_number })
    }
  }

  proof {
    ranking_reorders(order, group_keys, groups, ordered)
    pieces_reordered(ordered, groups, group => group.part_of(entries))
    groups_hold_all(entries, groups, groups.size)
  }

  (keys, origins)
}

// The key of the small match at a rank.
pub fn Findings.key_at(self, rank: Int) -> u64 {
  @bundles[@bounds.partition_point(bound => bound <= rank) - 1].key()
}
