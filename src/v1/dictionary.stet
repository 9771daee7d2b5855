// Gives each distinct symbol a small number, its *code*. A symbol is a Ratio, and a term n is n:1.
//
// The hash table is saved as it stands, so a query can look up a symbol without loading the rest.
// That makes `fingerprint`, `home` and `next_slot` part of the file's format.
import splitmix
import ./column_file { Reader }
import ./packed { Column, pack }
import ../ratio { Ratio }
import ../index_file

// No symbol has this code, so no query can match it.
pub const gap: u32 = 0

// The symbol with code c is `symbols[c - 1]`. A slot is 0, or has a symbol's fingerprint in its
// high half and its code in the low half. At most two thirds of the slots are in use.
pub type Dictionary { symbols: List<Ratio>, slots: List<u64> }

const lookahead = 16

pub fn Dictionary.new() -> Dictionary { Dictionary { symbols: [], slots: [0, 0, 0] } }

fn fingerprint(symbol: Ratio) -> u64 {
  signed = splitmix.mix(symbol.denominator) +% u64(symbol.is_negative) *% splitmix.increment
  splitmix.mix(signed ^ symbol.numerator) >> 32
}

// Slots are in order of fingerprint, so growing the table reads and writes memory in order.
fn home(print: u64, slot_count: Int) -> Int { Int((print * u64(slot_count)) >> 32) }

fn next_slot(slot: Int, slot_count: Int) -> Int {
  if slot + 1 == slot_count { 0 } else { slot + 1 }
}

// Appends each symbol's code to `codes`, or `gap` for a none.
pub fn Dictionary.encode(edit self, symbols: [Ratio?], edit codes: List<u32>) {
  for at, symbol in symbols {
    if symbols.get(at + lookahead) is some(some(later)) {
      @slots.prefetch(home(fingerprint(later), @slots.size))
    }

    codes.push(if symbol is some(present) { @add(present) } else { gap })
  }
}

fn Dictionary.add(edit self, symbol: Ratio) -> u32 {
  print = fingerprint(symbol)
  var slot = home(print, @slots.size)
  while @slots[slot] != 0 {
    code = u32.wrap(@slots[slot])
    if @slots[slot] >> 32 == print and @symbols[code - 1] == symbol { return code }
    slot = next_slot(slot, @slots.size)
  }

  @symbols.push(symbol)
  @slots[slot] = (print << 32) | u64(@symbols.size)
  if @symbols.size * 3 > @slots.size * 2 { @grow() }
  u32(@symbols.size)
}

fn Dictionary.grow(edit self) {
  var slots = List.filled(@slots.size * 2, u64(0))
  for entry in @slots {
    if entry == 0 { continue }
    var slot = home(entry >> 32, slots.size)
    while slots[slot] != 0 { slot = next_slot(slot, slots.size) }
    slots[slot] = entry
  }

  @slots = slots
}

type Part = slots | signs | numerators | denominators

pub const column_count = Part.all.size

pub fn Dictionary.into_columns(take self) -> List<Column> {
  Part.all.map(part => match part {
    :slots => pack(@slots, entry => u64(u32.wrap(entry)))
    :signs => pack(@symbols, symbol => u64(symbol.is_negative))
    :numerators => pack(@symbols, symbol => symbol.numerator)
    :denominators => pack(@symbols, symbol => symbol.denominator)
  })
}

// A dictionary in a file.
pub data Saved { first_column: Int }

fn Saved.column(self, part: Part) -> Int { @first_column + Int(part) }

pub fn Saved.symbol(self, edit file: Reader, code: u32) -> Ratio {
  row = Int(code) - 1
  Ratio {
    is_negative: file.get(@column(:signs), row) != 0,
    numerator: file.get(@column(:numerators), row),
    denominator: file.get(@column(:denominators), row),
  }
}

pub fn Saved.code(self, edit file: Reader, symbol: Ratio) -> u32? {
  slot_count = file.row_count(@column(:slots))
  var slot = home(fingerprint(symbol), slot_count)
  for _ in 0..slot_count {
    code = u32.of(file.get(@column(:slots), slot)) else fail index_file.Problem.damaged
    if code == gap { return none }
    if @symbol(edit file, code) == symbol { return code }
    slot = next_slot(slot, slot_count)
  }

  fail index_file.Problem.damaged  // An intact table has an empty slot.
}
