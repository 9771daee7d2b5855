// Lists and sets of sequences' names, with no allocation for each name.
import siphash

// Name n is `bytes[bounds[n]..bounds[n + 1]]`.
pub type Names { bytes: List<u8> = [], bounds: List<Int> = [0] }

pub fn Names.new() -> Names { Names {} }

pub fn Names.count(self) -> Int { @bounds.size - 1 }

// What `get` returns, or nothing where that would panic.
pub spec fn Names.name(self, number: Int) -> [u8] {
  opaque
  if not (0 <= number < @bounds.size - 1) { return [] }
  (from, to) = (@bounds[number], @bounds[number + 1])
  if 0 <= from <= to <= @bytes.size { @bytes[from..to] } else { [] }
}

pub fn Names.get(self, number: Int) -> [u8] {
  claim result == @name(number)

  @bytes[@bounds[number]..@bounds[number + 1]]
}

pub fn Names.push(edit self, name: [u8]) {
  @bytes.extend(name)
  @bounds.push(@bytes.size)
}

// A slot is 0, or has a name's hash in its high half, and its number from 1 in the low half.
pub type NameSet { key: [u8; 16], names: Names = Names {}, slots: List<u64> = [0, 0] }

const lookahead = 8

// The key is random, so that nobody can choose names that collide.
pub fn NameSet.new() -> NameSet {
  var key = [u8(0); 16]
  key.copy_from(Random.bytes(16))
  NameSet { key }
}

// Adds names in order, up to the first that's already there, and returns its number.
pub fn NameSet.add_until_repeat(edit self, names: Names) -> Int? {
  while (@names.count() + names.count()) * 5 >= @slots.size * 4 { @grow() }

  hashes = List.filled_by(names.count(), at => siphash.siphash13(@key, 0, names.get(at)) >> 32)
  for at, hash in hashes {
    if hashes.get(at + lookahead) is some(later) { @slots.prefetch(home(later, @slots.size)) }
    if not @add(names.get(at), hash) { return at }
  }

  none
}

fn NameSet.add(edit self, name: [u8], hash: u64) -> Bool {
  var slot = home(hash, @slots.size)
  while @slots[slot] != 0 {
    if @slots[slot] >> 32 == hash and @names.get(u32.wrap(@slots[slot]) - 1) == name {
      return false
    }

    slot = next_slot(slot, @slots.size)
  }

  @names.push(name)
  @slots[slot] = (hash << 32) | u64(@names.count())
  true
}

fn NameSet.grow(edit self) {
  var slots = List.filled(@slots.size * 2, u64(0))
  for entry in @slots {
    if entry == 0 { continue }
    var slot = home(entry >> 32, slots.size)
    while slots[slot] != 0 { slot = next_slot(slot, slots.size) }
    slots[slot] = entry
  }

  @slots = slots
}

// Slots are in order of hash, so growing the table reads and writes memory in order.
fn home(hash: u64, slot_count: Int) -> Int { Int((hash << 32).mul_high(u64(slot_count))) }

fn next_slot(slot: Int, slot_count: Int) -> Int {
  if slot + 1 == slot_count { 0 } else { slot + 1 }
}
