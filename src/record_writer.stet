// Gathers a segment's records in memory, and writes them with their directory. The narrowest come
// first, so a query that matches all over the sequences of small numbers reads just those.
import cpu/simd512
import ./directory
import ./packing { Packing }
import ./records { Header, Record }
import ./term_row { TermRow }
import ./terms { Term }

// Returns where the name is.
inline fn put_record(edit out: List<u8>, header: Header, name: [u8], terms: [Int]) -> Int {
  proved require header.term_count == terms.size, header.packing.can_hold(terms)
  proved require header.name_size == name.size, header.back_to_name <= out.size

  // A record reads back with the same terms, at the same place in the same sequence.
  claim (old out).is_prefix_of(out)
  claim {
    record = Record.parse(out[old out.size..], old out.size)
    record.terms(out, 0, record.term_count) == terms
      and (record.sequence, record.skipped) == (header.sequence, header.skipped)
      and (record.name_at, record.name_size, record.end()) == (result, name.size, out.size)
  }

  claim if header.back_to_name == 0 { appears_at(out, name, result) }

  start = out.size
  header.write(edit out)
  name_at = if header.back_to_name == 0 { out.size } else { start - header.back_to_name }
  if header.back_to_name == 0 { out.extend(name) }
  header.packing.pack(terms, edit out)
  prove appears_at(out[start..], header.encoding(), 0)
  name_at
}

// Records in memory, with a list of bytes for each width.
pub type Records { by_width: List<List<u8>>, pub readonly place_count: Size = 0 }

pub fn Records.new() -> Records { Records { by_width: List.filled(64, List<u8>()) } }

pub fn Records.max_byte_count(self) -> Int {
  @by_width.sum(bytes => bytes.size) + directory.max_byte_count(@place_count)
}

pub simd fn Records.add(edit self, sequence: Size, name: [u8], row: TermRow) {
  // Each record has the row's terms from the place that its header gives.
  claim before put_record(_, header, _, run) {
    header.sequence == sequence and every at, term in run {
      row.terms().get(header.skipped + at) == some(some(Term.value(term)))
    }
  }

  // The records say where the sequence ends, even if that's in an overflow.
  claim row.terms().is_empty() or any put_record(_, header, _, run) returned _ {
    header.skipped + run.size == row.terms().size
  }

  packing = Packing.narrowest_for(row.values())
  edit out = @by_width[packing.width - 1]
  var name_at: Int? = none
  for run in 0..=row.overflows.size {
    (start, terms) = row.run(run)
    marks_end = run > 0 and run == row.overflows.size
    if terms.is_empty() and not marks_end { continue }

    header = Header {
      term_count: u32(terms.size),
      sequence: u32(sequence),
      skipped: u32(start),
      name_size: name.size,
      back_to_name: out.size - (name_at else out.size),
      packing,
    }

    name_at = put_record(edit out, header, name, terms)
    @place_count += terms.size + 1
  }
}

// Also passes each record's terms to `visit`, in the order of their places.
pub simd fn Records.write(take self, edit out: List<u8>, visit: fn([Int])) -> directory.Saved {
  require out.is_empty()

  simd512.enable()  // `visit` is compiled into this function, and has loops that gain from it.

  var rows = directory.Builder.new(), terms = List<Int>()
  for bytes in @by_width {
    var at: Size = out.size
    out.extend(bytes)
    end = out.size
    out.grow_by(8, 0)
    while at < end {
      record = Record.parse(out[at..], at) catch _ { panic("`add` wrote this record") }
      terms.grow_to(record.term_count, 0)
      record.packing.unpack(out[record.terms_at..], 0, edit terms[..record.term_count])
      visit(terms[..record.term_count])
      rows.add(record, at)
      at = record.end()
    }

    out.truncate(end)
  }

  rows.write(edit out)
}
