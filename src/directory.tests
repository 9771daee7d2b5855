import random
import system { FakeDisk }
import ./fixtures { save_part, terms_text }
import ./names { Names }
import ./record_writer { Records }
import ./term_row { TermRow }

with Fs, Disk, FileInfo, FileControl = FakeDisk.new()

// Reads the term at every `step`th place, and checks it against its sequence and what was visited.
fn expect_round_trip(sequences: [List<Int?>], step: Int) {
  var all = Records.new(), row = TermRow.new()
  for number, terms in sequences {
    text = terms_text(terms)
    row.read(text, text.size)
    all.add(number, "s{number}", row)
  }

  var bytes = List<u8>(), visited = List<Int?>()
  saved = all.write(edit bytes, terms => visited.append(terms.map(term => some(term)) + [none]))
  expect saved.place_count == visited.size
  expect visited.filter_map(term => term).sorted()
    == sequences.flatten().filter_map(term => term).sorted()

  (file, part) = save_part(bytes)
  wanted = List.filled_by(visited.size.ceil_div(step), at => u32(at * step))
  var reader = Reader.new(part), seen = List<u32>()
  saved.begin_walk(file, edit reader, wanted)
  while seen.size < wanted.size {
    Stop { record, start, place_count } = saved.next_record(file, edit reader, wanted[seen.size..])
    places = wanted[seen.size..][..place_count]
    seen.extend(places)
    edit window = reader.records
    var term = [0], list = Names.new()
    record.add_name(file, edit window, edit list)
    expect list.get(0) == "s{record.sequence}".bytes
    for place in places {
      first = u32(place - start)
      expect (first == record.term_count) == (visited[place] is none)
      if first == record.term_count { continue }
      record.read_terms(file, edit window, first, edit term)
      expect visited[place] == term[0]
      expect sequences[record.sequence][record.skipped + first] == term[0]
    }
  }

  expect seen == wanted
}

test "any sequences read back" (sequences: List<List<Int?>>) { expect_round_trip(sequences, 1) }

test "places that are near or far apart are found, in long records and short ones" {
  var rng = random.new(1)
  sequences = List.filled_by(60, number => {
    List.filled_by(
      if number == 58 { 5000 } else { rng.below(300) },
      _ => some(rng.below(1 << number)),
    )
  })

  expect_round_trip(sequences, each(7, stride, 3001))
}
