# Notes

## Rules that must always hold
1. Every printed formula reproduces all of my terms exactly. One from `near` reproduces every known
   term but its exceptions, each exception really is one, and each expected value is exact.
2. No match is missed. If my terms are in the collection, as they are or (given three or more) shifted
   and scaled, `find` tells me of every place where they are. `near` lists every sequence that has a
   near match, once, with its best, wherever the odd or unknown terms fall.
3. A number that overflows is reported, and is never wrapped, rounded or skipped over. From an index in
   the third format, `show` warns exactly when the named sequence has an overflow from FROM on.
4. Plain matches come before transformed ones. A match that's only nearly plain comes after those
   with fewer exceptions.
5. An answer takes nothing from another sequence. A match never runs from the end of one into the next,
   no expected value comes from a neighbor, and `show` only prints terms of the sequence that I named.
6. A damaged index gives me an error, and never a wrong answer.
7. My files are safe. Indexing never replaces my collection, or any other file that's neither empty
   nor an index, unless it arrives in the instant before the rename. It never leaves half an index,
   and never replaces or creates one from input with no sequences. `show` changes no file.
8. A line that README.md or the rules below refuse is never indexed, wherever it is in my collection,
   and no other line is refused. So no name is indexed with a space separator or a format character
   (Unicode's Zs and Cf) in it.

## Other rules
### Matches
- "Started late" means that the query may begin anywhere in a sequence. For `find`, it may not begin
  before the first stored term or go on past the last, since no formula could reproduce those terms.
- A scale is any fraction but zero, including negative ones. A scale of zero would connect a constant
  query to everything.
- Equal terms match any equal terms, and their formula is a shift. So is a near match's, if the terms
  that agree are all equal, and its expected values come from that shift.
- Within a kind of match, the formula whose largest number is smallest comes first, then the earlier
  start, and then the collection's order.
- A near match's start is the k in `a(n+k)`, which has a sign, so `a(n-2)` comes before `a(n)`. Within
  a sequence, a tie goes to the earlier first exception, and then to the earlier second.

### Arguments
- An unknown term is a `_` by itself, so `-_` and `__` aren't terms. It counts in the numbering of q,
  and of a term in an error. `near` with no terms at all is told that it takes five known terms.
- A blank argument in a query is reported ahead of any other mistake in it. There, Unicode's other spaces
  and the zero-width ones count as white space too. An argument that's just a comma isn't blank.
- FROM is written as a term is, so `+5` and `05` are 5. One too large for 64 bits is past the end of any
  sequence. NAME may begin with `-`, though a name such as `-h` or `--help` needs `--` before it.

### Lines of a collection
- A name ends at a space, a comma or a colon. It has to be printable UTF-8 and unique, and can't be an
  integer, so that a line with no name doesn't lose its first term.
- The colon that a name with a digit needs is checked before the name's other rules, so `1, 2, 3` is
  told to put a colon after its name too.
- A line may begin with several byte order marks. One that comes after white space is part of the name,
  which is refused.
- A carriage return is in the middle of a line if it has something other than white space both before
  and after it. That's reported ahead of anything else on the line. White space is a space, a tab, a
  carriage return or a form feed.
- One bad line stops the indexing, with its line number, and leaves any old index as it was.

### Indexing and output
- Indexing names the first ten sequences that have an overflow, and counts the terms in all of them.
- An index holds up to 2^31 - 1 terms and sequences together. More is reported as an overflow.
- A file counts as an index, and so may be replaced, if it begins with all seven bytes of an index's
  mark, even if it's damaged or in an unknown format.
- Indexing that's killed, or that panics, may leave a hidden file beside the index, which the next
  indexing removes.
- Output that can't be written is an error. If it's indexing's summary, the index has still been saved.
- When `show` stops at an overflow, it exits with 0 if it printed any terms, and with 2 if it didn't.
- In an index of the second format, a sequence seems to end at its last term that fits, and one with only
  overflows is like an unknown name, which gets no warning.
