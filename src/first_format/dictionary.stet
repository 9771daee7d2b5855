// Gives each distinct symbol a small number, its *code*. A symbol is a Ratio, and a term n is n:1.
//
// The hash table is saved as it stands, so a query can look up a symbol without loading the rest.
// That makes `fingerprint`, `home` and `next_slot` part of the file's format.
import splitmix
import ./column_file { Reader }
import ../ratio { Ratio }
import ../index_file

// No symbol has this code, so no query can match it.
pub const gap: u32 = 0

pub fn fingerprint(symbol: Ratio) -> u64 {
  signed = splitmix.mix(symbol.denominator) +% u64(symbol.is_negative) *% splitmix.increment
  splitmix.mix(signed ^ symbol.numerator) >> 32
}

// Slots are in order of fingerprint, so growing the table reads and writes memory in order.
pub fn home(print: u64, slot_count: Int) -> Int { Int((print * u64(slot_count)) >> 32) }

pub fn next_slot(slot: Int, slot_count: Int) -> Int {
  if slot + 1 == slot_count { 0 } else { slot + 1 }
}

pub type Part = slots | signs | numerators | denominators

pub const column_count = Part.all.size

// A dictionary in a file.
pub data Saved { first_column: Int }

fn Saved.column(self, part: Part) -> Int { @first_column + Int(part) }

pub fn Saved.symbol(self, edit file: Reader, code: u32) -> Ratio {
  row = Int(code) - 1
  Ratio {
    is_negative: file.get(@column(:signs), row) != 0,
    numerator: file.get(@column(:numerators), row),
    denominator: file.get(@column(:denominators), row),
  }
}

pub fn Saved.code(self, edit file: Reader, symbol: Ratio) -> u32? {
  slot_count = file.row_count(@column(:slots))
  var slot = home(fingerprint(symbol), slot_count)
  for _ in 0..slot_count {
    code = u32.of(file.get(@column(:slots), slot)) else fail index_file.Problem.damaged
    if code == gap { return none }
    if @symbol(edit file, code) == symbol { return code }
    slot = next_slot(slot, slot_count)
  }

  fail index_file.Problem.damaged  // An intact table has an empty slot.
}
