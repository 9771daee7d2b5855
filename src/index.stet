// An index file in the second or third format. Each batch of the collection becomes a *segment*,
// with its own records, suffix array and index of ratios. So a core builds one within its cache,
// and it's saved as soon as it's done.
//
// The file is a row of sealed parts: a first page, the segments, and a list of the segments. The
// first page has the mark, the format, the count of overflows, and the list's size and place.
import cores
import file_changes { Writer }
import io
import ./collection { Input, Summary, Tally }
import ./directory
import ./index_file { Format, Problem }
import ./pages { Part, Sealed, Window }
import ./ratio_index
import ./term_index

// Smaller segments are quicker to build, and take less memory, but a query has to look in each.
const usual_batch_size = 2_000_000

// Where a segment's three sections are in its part.
pub data Layout { records: directory.Saved, terms: term_index.Saved, ratios: ratio_index.Saved }

pub data Segment { part: Part, first_sequence: u32, layout: Layout }

type Built { summary: Summary, layout: Layout, sealed: Sealed }

fn build_segment(take text: List<u8>) -> Built {
  (found, summary) = collection.parse_batch(text)
  places = u32(found.place_count)
  size =
    found.max_byte_count() + term_index.max_byte_count(places) + ratio_index.max_byte_count(places)
  var bytes = List<u8>()
  bytes.reserve_exact(pages.sealed_size(size))

  var terms = term_index.Builder.new(places), ratios = ratio_index.Builder.new(places)
  stored = found.write(edit bytes, run => {
    terms.add(run)
    ratios.add(run)
  })

  layout = Layout {
    records: stored,
    ratios: ratios.write(edit bytes),  // This goes first, so that the sort can reuse its memory.
    terms: terms.write(edit bytes),
  }

  Built { summary, layout, sealed: pages.seal(bytes) }
}

type Output { file: Writer, tally: Tally, segments: List<Segment> = [] }

pub fn build(source: Path?, target: Path, batch_size: Size = usual_batch_size) -> Tally {
  // A file is only made into an index if there's a sequence to put in it.
  claim before finish(_, _, total) { total.sequence_count > 0 }
  claim if succeeds { result.sequence_count > 0 }

  check_target(target)
  var input: Input? = Input.open(source, batch_size), tally = Tally.new()
  file_changes.save_by_writer(target, (edit file) => {
    file.add([0; pages.page_size])
    (output, _) = cores.fold_stream(
      input.take() else panic("a save only fills its file once"),
      Input.next,
      :in_order,
      Output { file: file.take(), tally },
      build_segment,
      Output.add_segment,
    )

    Output { file: written, tally: total, segments } = take output
    (file, tally) = (written, total)
    if tally.sequence_count == 0 { fail collection.Refusal.no_sequences }
    finish(edit file, segments, tally)

    // A file may have arrived meanwhile. Syncing first leaves the save little to do but rename.
    file.sync()
    check_target(target)
  })

  tally
}

fn check_target(target: Path) {
  if not index_file.is_replaceable(target) { fail Problem.in_the_way }
}

const size_worth_syncing = 256 * 1024

fn Output.add_segment(edit self, take built: Built) {
  first_sequence = u32(@tally.sequence_count)
  @tally.add(built.summary)
  part = add_part(edit @file, built.sealed)
  @segments.push(Segment { part, first_sequence, layout: built.layout })

  // The disk works while the other cores do, which leaves little for the save's own sync.
  if built.sealed.pages.size >= size_worth_syncing { @file.sync() }
}

fn add_part(edit file: Writer, sealed: Sealed) -> Part {
  first_page = u32(file.position() / pages.page_size)
  file.add(sealed.pages)
  Part { first_page, page_count: u32(sealed.pages.size / pages.page_size), stamp: sealed.stamp }
}

fn finish(edit file: Writer, segments: [Segment], tally: Tally) {
  var list = List<u8>()
  for segment in segments { put_segment(edit list, segment) }

  var header = concat([index_file.magic, [Format.third.number]])
  header.put_le32s([tally.overflow_count, segments.size], count => u32(count))
  put_part(edit header, add_part(edit file, pages.seal(list)))
  file.rewrite(0, pages.seal(header).pages)
}

pub data Index { file: io.File, format: Format, segments: List<Segment>, overflow_count: Int }

pub fn open(take file: io.File, format: Format) -> Index {
  require format is not :first

  header = pages.read_first_page(file)
  count = Int(header.load_le32(12))
  part = load_part(header[16..])
  if file.size() != (Int(part.first_page) + part.page_count) * pages.page_size {
    fail Problem.damaged
  }

  var list = Window.new(part)
  if count > 0 { list.cover(file, 0, count * segment_size) }
  segments = List.filled_by(count, at => load_segment(list.from(at * segment_size)))
  Index { file, format, segments, overflow_count: header.load_le32(8) }
}

fn put_part(edit out: List<u8>, part: Part) {
  out.put_le32s([part.first_page, part.page_count, part.stamp], number => number)
}

fn load_part(bytes: [u8]) -> Part {
  Part { first_page: bytes.load_le32(0), page_count: bytes.load_le32(4), stamp: bytes.load_le32(8) }
}

const segment_size = 48

fn put_segment(edit out: List<u8>, segment: Segment) {
  Layout { records: stored, terms, ratios } = segment.layout
  put_part(edit out, segment.part)
  out.put_le32s([segment.first_sequence, terms.place_count, terms.term_count], number => number)
  out.put_le64s([stored.directory_at, terms.start, ratios.start], offset => u64(offset))
}

fn load_segment(bytes: [u8]) -> Segment {
  (place_count, term_count) = (bytes.load_le32(16), bytes.load_le32(20))
  if place_count > collection.max_size { fail Problem.damaged }
  layout = Layout {
    records: directory.Saved { place_count, directory_at: load_offset(bytes, 24) },
    terms: term_index.Saved { place_count, term_count, start: load_offset(bytes, 32) },
    ratios: ratio_index.Saved { place_count, start: load_offset(bytes, 40) },
  }

  Segment { part: load_part(bytes), first_sequence: bytes.load_le32(12), layout }
}

fn load_offset(bytes: [u8], at: Int) -> Size {
  Size.of(bytes.load_le64(at)) else fail Problem.damaged
}
