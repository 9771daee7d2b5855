# seqfind

Indexes a collection of integer sequences, and recognizes a few terms even when they're shifted,
scaled or started late.

    $ stet build -o tmp/seqfind
    $ tmp/seqfind index demo/classics.txt tmp/classics.idx
    indexed 168 terms in 12 sequences
    $ tmp/seqfind find tmp/classics.idx 9, 25, 49, 81, 121, 169
    triangular	term 2	scaled+shifted	q(n) = 8*a(n+1) + 1
    $ tmp/seqfind find tmp/classics.idx 7 15 31 63 127 255 | head -2
    mersenne	term 4	plain	q(n) = a(n+3)
    powers-of-2	term 4	shifted	q(n) = a(n+3) - 1

Each line has the sequence, the term where the match begins, the kind of match and the formula, with
tabs between them. `q` is your query and `a` is the sequence, and both count from 1. Plain matches
come first, then shifted ones, scaled ones, and those that are both. It takes three terms to find any
but a plain match. Every match is printed, and a sequence such as the powers of 2 matches all along
its length, so for just the best of each sequence, add `| awk '!seen[$1]++'`.

In `find` and `near`, an argument that's empty or only white space is refused as a missing term, so a
script's unset variable can't move the later terms up a place, as long as it's in quotes.

The exit code is 0 for success, 1 if nothing matches or there's nothing to show, and 2 for an error.

## Near matches
`near` finds a sequence even if one or two of your terms are odd, and `_` stands for one that you
don't know.

    $ tmp/seqfind near tmp/classics.idx 0 1 1 2 5 14 42 132
    catalan	term 1	nearly plain	q(n) = a(n-1), except q(1) = 0
    $ tmp/seqfind near tmp/classics.idx 1 1 2 5 15 42 132 _
    catalan	term 1	nearly plain	q(n) = a(n), except q(5) = 15	expected q(5) = 14, q(8) = 429

At least five known terms have to agree with the formula, and two at most may be exceptions. A known
term is also an exception if it falls before the sequence, after it, or against a term that overflowed.
Each sequence gets one line, for its best match, whose `term` is against the first of yours that agrees.
Lines with fewer exceptions come first, and are then in `find`'s order. The fifth column has what the
formula gives for each exception and each unknown, exactly, wherever the sequence has a term for it.

**A few small terms nearly match many sequences by chance.** On the made-up collection in bench/,
`0 1 0 1 1 0 1 0` nearly matches one sequence in seven. So treat a near match as a hint, and check it
against more terms, or larger ones.

## Showing a sequence
`show INDEX NAME [FROM]` prints a sequence from the index, as a line of a collection. NAME is the whole
name, and case matters. FROM is the term to begin at, as in a match's `term` column, and is 1 if you
leave it out.

    $ tmp/seqfind show tmp/classics.idx catalan 5
    catalan: 14, 42, 132, 429, 1430, 4862, 16796, 58786, 208012, 742900

The index doesn't have terms that are too large for 64 bits, so the line stops before the first of
those. A warning says which term that is and, if a later one fits, which FROM goes on after it. If FROM
is such a term, that's an error.

An index in the second format, which earlier versions wrote, can't tell whether a sequence *ends* in
such terms, as the factorials do. So if its collection had any, `show` warns at the end of every
sequence that it may have more. Index the collection again to get exact warnings.

## Collections
Each line has a name and then its terms, separated by commas or spaces. Both `squares: 0 1 4 9` and
the OEIS's `A000290 ,0,1,4,9,` will do. Blank lines and lines that begin with `#` are skipped. To read
standard input, give `-` as the collection. A query answers from the index alone, and gives no warning
if the collection has changed, so after you edit a collection, index it again.

A collection with no sequences is refused, even if it has comments, and the output is left as it was.
A sequence with no terms still counts.

A comma always separates terms, so don't write thousands separators: `1,024` is two terms, 1 and 24.

Two mistakes get no warning:
- **A blank cell between tabs is skipped,** so the later terms move up a place. Between commas, it's
  refused.
- **A collection that's cut off inside a term is indexed as it stands.** If a download stops in the
  middle of `132`, that sequence ends in 13.

Lines end with a line feed, with or without a carriage return before it. A carriage return in the
middle of a line is refused, even in a comment, so convert a file whose lines end in those alone.

Byte order marks are skipped at the start of any line, so files that begin with one can be joined. A
name is refused as not printable if it has a mark further in, or any other of Unicode's space separators
or format characters (Zs and Cf), such as a no-break space or a zero-width one. **Names can still look
alike,** since they're compared byte for byte: a Latin `a` and a Cyrillic `а` differ, as do the two ways
to write `é`, and a few characters of other kinds, such as variation selectors, can't be seen either.

A name that has a digit in it needs a colon straight after it, unless it begins with an ASCII letter
and has only ASCII letters, digits, `-`, `_` and `.`. So `a=1,2,4` and `k=1 1 2` are refused, while
`k=1: 1 2` and `powers-of-2 1 2` are fine. That rule can't catch a term that's joined to a name by
those characters alone: `a-1,2,4` is a sequence named `a-1`, with two terms.

Terms are signed 64-bit integers. A larger term in a query is an error. One in the collection is
reported, and no match can include it, but the terms around it can still be found. `find` and
`near` say how many were left out in that way.

## How it works
The collection is cut into segments of about 2 MB of text, which are built on all cores and saved as
they're done. Each has:
- its sequences' names and bit-packed terms
- a suffix array, which is sorted with a small number in place of each distinct term
- an index of the reduced ratios of successive differences, each of which has a short code.

A query of one or two terms is looked up in the suffix arrays. A longer one is looked up by its ratios,
which find plain and transformed matches alike. Either way, the index only proposes places, and
src/formula.stet checks each against the terms. Where many places overlap, as they do for a long query
in a regular sequence, src/sieve.stet first rules out those that can't match, in one pass.

The file is made of checksummed pages, of which a query reads only those that it needs. The checksums
catch accidents only: an index that's been forged can give wrong answers, or cause a panic. Indexing
writes the third format, which adds to the second a mark where a sequence ends in overflows. Both open
for every query. An index in the first format, from before segments, still opens through src/first_format, but
index the collection again to make its queries faster, or to use `near` or `show`.

Odd and unknown terms can spoil all of a query's ratios, so `near` uses neither index. It reads every
sequence, on all cores, and src/near_match.stet tries each place in it. There's no table of names
either, so `show` reads the segments' sequences in turn until it finds the name.

The claims are beside the code, and their lemmas are in src/proofs. `stet prove --list-claims` lists
the claims.

## Speed
bench/ makes up 400,000 sequences with 24 million terms, in 101 MB of text, and 300 queries.

    $ python3 bench/make_load.py tmp/load
    $ python3 bench/time_load.py tmp/load tmp/seqfind

On four cores, indexing takes about half a second and 65 MB of memory, and makes a file of 187 MB. A
query with few matches takes about a millisecond, most of which goes in starting the program. One with
800,000 matches takes about 30 ms and 23 MB. A sequence is never split between segments, so one with
millions of terms is built on one core, and takes memory in proportion.

Against 10 million regular terms, a query with few matches takes a second or two at most, however long
it is. But each match is checked against every term of the query, so 2,000 terms that match in 3 million
places take half a minute. An index in the first format has no sieve, and can be as slow with no match
at all, if the terms often repeat.

With eight terms, `near` takes under half a second on that collection. If every place in 400,000
sequences nearly matches, it takes up to 2 s and 300 MB. It holds a whole sequence at a time, at about
20 bytes a term.

**`near` is slow for a long query against a long, regular sequence,** even if nothing matches. At each
place, it goes through your terms until three disagree, so its time can grow as the product of the two
lengths. Against the first 10 million naturals, the 200 terms `$(seq 100) $(seq 100 199)` take 20 to 40
seconds, and 2,000 such terms take several minutes. So try a few dozen terms first.

`show` takes up to 30 ms and 4 MB on that collection. It also holds the whole sequence, and one of 25
million terms takes 1.5 s and 740 MB.

## What's proved, and what's tested
### Proved
Each rule says where its proof stops, and the gaps that several share come after them.

- **Formulas are exact.** Each formula from `find` turns the terms that the index has at that place
  into all of your terms. A match ranks as plain exactly when they're equal. Working out a formula
  never overflows.
- **A match stays inside its sequence.** One from `find` lies within one stored run of terms. A run is
  made from one sequence, and neither includes an overflow nor skips a term.
- **Plain matches come first, and ranking loses none.** `find` prints each match that it found once, with
  its own place and formula, and with the kinds in order. It only gives the exit code for "no match"
  if it found none. The order within a kind is only tested, and so is that the output, which is
  written in pieces, has nothing else in it.
- **Parts of finding every match.** Scaling or shifting terms never changes the code of their ratio,
  and indexing works out the same code as a query does. A place that `find` tries gives a match if any
  scale and shift fit there, and the sieve only rules out places where none do. That it tries every
  matching place, and keeps each match, is only tested, and so is the sieve's speed.
- **A near match is true.** Its formula gives at least five of your known terms, and its exceptions,
  two at most, are just the others. Each exception and unknown has an expected value if the sequence
  has a term for it, and nothing else does. Those values are exact, in lowest terms and in order.
  Writing all of that as a line is only tested.
- **A sequence's best near match is found.** If the terms that `near` tries have a near match, it finds
  one, and no other ranks ahead of it. That it tries every sequence, whole and once, and prints all of
  the lines in order, is only tested.
- **A near match takes nothing from a neighbor.** All of the terms behind a line, even for an expected
  value, come from their places in one sequence.
- **`show` prints the named sequence's terms, and no other's.** It prints one line or none. The terms
  come from one sequence, whose name in the index is exactly NAME. They're in plain decimal, from FROM
  on, with none skipped. That it finds every name, reads the sequence to its end, and gives the right
  exit code, is only tested.
- **`show` warns just if the sequence that it read has an overflow from FROM on,** given an index in the
  third format. From either format, there's no warning if it finds no such name. Indexing writes a
  record that ends where the sequence does, even in an overflow. That the record is saved and read
  back, and what the warning says, are only tested.
- **Terms are read exactly,** in a query and in a collection, by the syntax in src/terms.stet. One that
  doesn't fit in 64 bits is marked as an overflow, and a query that has one is refused. Telling a name
  from its terms, and counting and reporting a collection's overflows, are only tested.
- **No search runs if an argument among the terms is blank.** The message and the exit code are only
  tested.
- **No name is stored with a space separator or a format character in it,** or a control character,
  going by the tables in Stet's `unicode`. No other name is refused as unprintable, unless it isn't
  UTF-8 or has another character that's unsafe for a terminal, such as a line separator.
- **Input with no sequences never makes an index.** Indexing only writes an index's first page, and only
  succeeds, if it counted a sequence. The counting is only tested, and so is that the output's path
  stays as it was.
- **A line is refused if it has a carriage return inside it, or its name lacks the colon it needs,**
  and no other line is refused for those reasons. Byte order marks at its start don't count. That's
  proved for each piece of a collection. It's only tested that the pieces are cut between lines, that
  each is checked before it's saved, and that the message names the earliest bad line.
- **`find`, `near` and `show` change no file.**
- **Indexing looks before it replaces a file.** It only succeeds if the output was missing, empty or
  marked as an index, both before the first write and after the last. A file that arrives in the
  instant after that second look is still replaced. That a failed run leaves the file alone is only
  tested.

### Gaps that those rules share
The proofs about an index are about what its file holds, and assume that nothing changes the file while
it's read. These are only tested:
- that the index holds your collection: every term is saved, under the right name, and a search is
  led to it. It's proved only that a run of terms reads back as it was packed.
- that a line from `find` or `near` has the right name, and the right word for its kind
- that your arguments, and the index that you named, are what reach the search
- that a command doesn't panic, or refuse a good index as damaged.

For an index in the first format, only the fitting of formulas, the ranking and the printing are
proved. Reading its terms and places is only tested.

### Checked at run time
- Each suffix array is checked before it's saved, and indexing panics if it's wrong, which leaves any
  old index as it was. It's proved that only a sorted array of all the places can pass. That the sort
  always passes, and that the terms are numbered in the right order for it, is only tested.
- Each page of the index that's read is checked for damage, and for being out of place. It's proved
  that a match's terms only come from pages that passed. That a damaged page fails is only tested.
- In the first format, every match ends before its sequence does.

### Also tested
- The whole search is compared with a scan and with the first format's, and the suffix sort and the
  reading of a collection with slow, plain versions.
- A sequence's best near match is compared with that of a model that tries every choice of exceptions.
- test/large.py evaluates each printed formula, as it's written, in exact arithmetic, and works out
  the rest of each line of `near` from it. It also compares what `show` prints with the collection.
- test/long_queries.py gives long queries to long, regular sequences of many kinds. Each has to get a
  scan's places within five seconds of processor time.
- Indexes that earlier versions wrote, in test/old_indexes, still give their answers.
- A crash, a full disk or a second run leaves the old index or the new one.
