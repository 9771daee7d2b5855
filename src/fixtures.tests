// Helpers that several modules' tests share.
import io
import ./pages { Part }

// Saves a file, named "part", that has just these bytes in sealed pages.
pub fn save_part(bytes: [u8]) -> (io.File, Part) {
  sealed = pages.seal(copy bytes)
  io.save("part", sealed.pages)
  page_count = u32(sealed.pages.size / pages.page_size)
  (io.open("part"), Part { first_page: 0, page_count, stamp: sealed.stamp })
}

// A none stands for a term that overflows. It's written as 2^64, which would wrap to 0.
pub fn terms_text(terms: [Int?]) -> Text {
  terms.map(term => term.map(value => "{value}") else "18446744073709551616").join(",")
}
