# Notes

## Open questions about the spec
None.

## Rules that must always hold
1. Every printed formula reproduces all of my terms exactly. One from `near` does so with the
   exceptions that it ends with.
2. If my terms are in the collection, as they are or (given three or more) shifted and scaled,
   `find` tells me of every place where they are.
3. A number that overflows is reported. It's never wrapped, rounded or skipped over.
4. Plain matches come before transformed ones. A match that's only nearly plain comes after those
   with fewer exceptions.
5. A match never runs from the end of one sequence into the next.
6. A damaged index gives me an error, and never a wrong answer.
7. Indexing never destroys my collection, and never leaves half an index.
8. A line that the rules below refuse is never indexed, wherever it is in my collection, and they
   don't change how any other line is read.
9. Indexing never replaces a file that's neither empty nor an index, unless it arrives in the instant
   before the rename.
10. A line of `near` is exactly true: its formula gives every known term but the exceptions, each
    exception really is one, and each expected value is exact.
11. Every sequence that has a near match is listed, once, with its best, wherever the odd or unknown
    terms fall.
12. A near match takes nothing from a neighboring sequence, not even an expected value.
13. `show` prints terms of the sequence that I named, and of no other.
14. `show` changes no file.
15. Input with no sequences never replaces or creates an index.
16. No name is indexed with a space separator or a format character (Unicode's Zs and Cf) in it.
17. From an index in today's format, `show` warns of an overflow exactly when the named sequence has one
    from FROM on.

## Other rules
- A term is a signed 64-bit integer. A larger one in a query is refused. A larger one in the collection
  is reported and left out of every search, but the rest of its sequence is indexed, so that factorials
  can be found.
- "Started late" means that the query may begin anywhere in a sequence. For `find`, it may not begin
  before the first stored term or go on past the last, since no formula could reproduce those terms.
  "Shifted" means that a constant was added.
- A scale is any fraction but zero, including negative ones. A scale of zero would connect a constant
  query to everything.
- Each segment of the collection has its own suffix array, fully sorted, in place of one for everything.
  The second index holds a code for each reduced ratio, and rare ratios share codes. It finds plain
  matches too, so the suffix arrays only answer queries of one or two terms.
- A query answers from the index alone, with no warning, even if the collection has changed.
- An index needn't withstand forgery. The checksums only catch accidents, and an index that was altered
  and given new checksums can give wrong answers, or cause a panic.
- Within a kind of match, the formula whose largest number is smallest comes first, then the earlier
  start, and then the collection's order.
- A constant query matches any constant run, and its formula is a shift. So is a near match's, if the
  terms that agree are all equal, and its expected values come from that shift.
- Near matches rank by fewer exceptions, then the kind, the formula's largest number, the smaller k and
  the collection's order. k has a sign, so `a(n-2)` comes before `a(n)`. Within a sequence, a tie goes
  to the earlier first exception, and then to the earlier second.
- An unknown term is a `_` by itself, so `-_` and `__` aren't terms. It counts in the numbering of q,
  and of a term in an error. `near` with no terms at all is told that it takes five known terms.
- `show` stops before the first overflow from FROM on, and exits with 0. It says on standard error which
  term overflowed and, if a later term fits, which FROM goes on. If that overflow is term FROM itself, it
  prints no line, and exits with 2.
- In an index of the second format, a sequence seems to end at its last term that fits, and one with only
  overflows is like an unknown name, which gets no warning.
- FROM is written as a term is, so `+5` and `05` are 5. One too large for 64 bits is past the end of any
  sequence. NAME is compared byte for byte, and may begin with `-`, though a name such as `-h` or `--help`
  needs `--` before it.
- A name ends at a space, a comma or a colon. It has to be printable UTF-8 and unique, and can't be an
  integer, so that a line with no name doesn't lose its first term.
- A name with a digit in it needs a colon straight after it, unless it begins with an ASCII letter and
  has only ASCII letters, digits, `-`, `_` and `.`. That's checked before the name's other rules, so
  `1, 2, 3` is told to put a colon after its name too.
- Byte order marks are only skipped at the very start of a line, where there may be several. One that
  comes after white space is part of the name, which is refused.
- Only a line feed ends a line. A line is bad, even if it's a comment, if it has a carriage return with
  something other than white space both before and after it. That's reported ahead of anything else
  on the line. White space is a space, a tab, a carriage return or a form feed.
- A comma always separates terms, so `1,024` is 1 and 24.
- Two commas in a row before a term are refused, as a missing term. A sequence may have no terms.
- A blank argument in a query is reported ahead of any other mistake in it. There, Unicode's other spaces
  and the zero-width ones count as white space too. An argument that's just a comma isn't blank.
- One bad line stops the indexing, with its line number, and leaves any old index as it was.
- Indexing looks at the output's path when it begins, and again when the new index is complete. A file
  that arrives in the instant between that and the rename is still replaced. A file counts as an index
  if it begins with all seven bytes of an index's mark, even if it's damaged or of another version.
- Output that can't be written is an error. If it's indexing's summary, the index has still been saved.
- Indexing names the first ten sequences that have an overflow, and counts the terms in all of them.
- An index holds up to 2^31 - 1 terms and sequences together. More is reported as an overflow.
- An index in the first format still opens for `find`, and gives the same answers. `near` and `show`
  refuse it, and say to index again. One in the second opens for all three. Indexing writes the third.
- Indexing that's killed, or that panics, may leave a hidden file beside the index, which the next
  indexing removes.
