// Helpers that several modules' tests share.
import io
import ./pages { Part }
import ./terms { SyntaxError, Term, parse_term }

// Saves a file, named "part", that has just these bytes in sealed pages.
pub fn save_part(bytes: [u8]) -> (io.File, Part) {
  sealed = pages.seal(copy bytes)
  io.save("part", sealed.pages)
  page_count = u32(sealed.pages.size / pages.page_size)
  (io.open("part"), Part { first_page: 0, page_count, stamp: sealed.stamp })
}

// A none stands for a term that overflows. It's written as 2^64, which would wrap to 0.
pub fn terms_text(terms: [Int?]) -> Text {
  terms.map(term => term.map(value => "{value}") else "18446744073709551616").join(",")
}

const separators = ascii_set(" \t\r\n,")

// The plain way to read a list of terms.
pub fn each_term<E>(text: [u8], handle: fn(Term) fails E) {
  var at = 0, number = 1, commas = 0
  while at < text.size {
    if separators.has(text[at]) {
      commas += Int(text[at] == ',')
      at += 1
      continue
    }

    if commas > 1 { fail SyntaxError.missing(number) }
    end = at + text[at..].find_in_or_end(separators)
    handle(parse_term(text[at..end]) else fail SyntaxError.not_integer(number))
    (at, number, commas) = (end, number + 1, 0)
  }
}
