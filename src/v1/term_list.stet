import ../collection
import ../terms

// The sequences are laid end to end, and a *place* is an index into that row. A place with no term
// is a *gap*, which nothing matches. A gap follows each sequence, and one stands in for each term
// that overflows, so the terms after it keep their numbers.
pub type Collection {
  pub readonly starts: Map<Text, Int> = Map(),  // Each sequence's first place, by its name.
  pub readonly overflows: List<collection.Overflow> = [],
  values: List<Int> = [],
  is_gap: List<Bool> = [],
}

pub fn Collection.new() -> Collection { Collection {} }

pub fn Collection.place_count(self) -> Size { @values.size }

pub fn Collection.overflow_count(self) -> Int { @overflows.sum(overflow => overflow.count) }

// Returns none for a gap.
pub fn Collection.term(self, place: Int) -> Int? {
  if @is_gap[place] { none } else { @values[place] }
}

// Skips blank lines and comments. After a failure, the collection may hold part of the line.
pub fn Collection.add_line(edit self, line: [u8]) {
  text = line.trim()
  if text.is_empty() or text.starts_with("#") { return }

  name_end = text.find_in_or_end(collection.name_ends)
  name = collection.parse_name(text[..name_end])
  if @starts.put(name, @values.size) is not none { fail collection.Problem.repeated_name }

  rest = text[name_end..]
  @add_terms(name, rest.strip_prefix(":") else rest) catch e { fail collection.Problem.bad_term(e) }
}

fn Collection.add_terms(edit self, name: Str, text: [u8]) {
  start = @values.size
  var first = 0, count = 0
  terms.each_term(text, term => match term {
    :value(value) => @push(value)
    :overflow => {
      @push(none)
      if count == 0 { first = @values.size - start }
      count += 1
    }
  })

  @push(none)
  if count > 0 { @overflows.push(collection.Overflow { name, first, count }) }
}

fn Collection.push(edit self, term: Int?) {
  @values.push(term else 0)
  @is_gap.push(term is none)
}
