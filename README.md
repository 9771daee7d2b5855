# seqfind

Indexes a collection of integer sequences, and recognizes a few terms even when they're shifted,
scaled or started late.

    $ stet build -o tmp/seqfind
    $ tmp/seqfind index demo/classics.txt tmp/classics.idx
    indexed 168 terms in 12 sequences
    $ tmp/seqfind find tmp/classics.idx 9, 25, 49, 81, 121, 169
    triangular	term 2	scaled+shifted	q(n) = 8*a(n+1) + 1
    $ tmp/seqfind find tmp/classics.idx 7 15 31 63 127 255 | head -2
    mersenne	term 4	plain	q(n) = a(n+3)
    powers-of-2	term 4	shifted	q(n) = a(n+3) - 1

Each line has the sequence, the term where the match begins, the kind of match and the formula, with
tabs between them. `q` is your query and `a` is the sequence, and both count from 1. Plain matches
come first, then shifted ones, scaled ones, and those that are both. It takes three terms to find any
but a plain match. Every match is printed, and a sequence such as the powers of 2 matches all along
its length, so for just the best of each sequence, add `| awk '!seen[$1]++'`.

The exit code is 0 for success, 1 if nothing matches or there's nothing to show, and 2 for an error.

## Near matches
`near` finds a sequence even if one or two of your terms are odd, and `_` stands for one that you
don't know.

    $ tmp/seqfind near tmp/classics.idx 0 1 1 2 5 14 42 132
    catalan	term 1	nearly plain	q(n) = a(n-1), except q(1) = 0
    $ tmp/seqfind near tmp/classics.idx 1 1 2 5 15 42 132 _
    catalan	term 1	nearly plain	q(n) = a(n), except q(5) = 15	expected q(5) = 14, q(8) = 429

At least five known terms have to agree with the formula, and two at most may be exceptions. A known
term is also an exception if it falls before the sequence, after it, or against a term that overflowed.
Each sequence gets one line, for its best match, whose `term` is against the first of yours that agrees.
Lines with fewer exceptions come first, and are then in `find`'s order. The fifth column has what the
formula gives for each exception and each unknown, exactly, wherever the sequence has a term for it.

**A few small terms nearly match many sequences by chance.** On the made-up collection in bench/,
`0 1 0 1 1 0 1 0` nearly matches one sequence in seven. So treat a near match as a hint, and check it
against more terms, or larger ones.

## Showing a sequence
`show INDEX NAME [FROM]` prints a sequence from the index, as a line of a collection. NAME is the whole
name, and case matters. FROM is the term to begin at, as in a match's `term` column, and is 1 if you
leave it out.

    $ tmp/seqfind show tmp/classics.idx catalan 5
    catalan: 14, 42, 132, 429, 1430, 4862, 16796, 58786, 208012, 742900

The index doesn't have terms that are too large for 64 bits, so the line stops before the first of
those, and a warning says which FROM goes on after it. If FROM is such a term, that's an error. The
index can't tell whether a sequence *ends* in such terms, as the factorials do, so if the collection has
any, `show` warns that the sequence may have more.

## Collections
Each line has a name and then its terms, separated by commas or spaces. Both `squares: 0 1 4 9` and
the OEIS's `A000290 ,0,1,4,9,` will do. Blank lines and lines that begin with `#` are skipped. To read
standard input, give `-` as the collection. A query answers from the index alone, and gives no warning
if the collection has changed, so after you edit a collection, index it again.

A comma always separates terms, so don't write thousands separators: `1,024` is two terms, 1 and 24.

Lines end with a line feed, with or without a carriage return before it. A carriage return in the
middle of a line is refused, even in a comment, so convert a file whose lines end in those alone.

A name that has a digit in it needs a colon straight after it, unless it begins with an ASCII letter
and has only ASCII letters, digits, `-`, `_` and `.`. So `a=1,2,4` and `k=1 1 2` are refused, while
`k=1: 1 2` and `powers-of-2 1 2` are fine. That rule can't catch a term that's joined to a name by
those characters alone: `a-1,2,4` is a sequence named `a-1`, with two terms.

Terms are signed 64-bit integers. A larger term in a query is an error. One in the collection is
reported, and no match can include it, but the terms around it can still be found. `find` and
`near` say how many were left out in that way.

## How it works
The collection is cut into segments of about 2 MB of text, which are built on all cores and saved as
they're done. Each has:
- its sequences' names and bit-packed terms
- a suffix array, which is sorted with a small number in place of each distinct term
- an index of the reduced ratios of successive differences, each of which has a short code.

A query of one or two terms is looked up in the suffix arrays. A longer one is looked up by its ratios,
which find plain and transformed matches alike. Either way, the index only proposes places, and
src/formula.stet checks each against the terms. The file is made of checksummed pages, of which a query
reads only those that it needs. The checksums catch accidents only: an index that's been forged can
give wrong answers, or cause a panic. An index from before segments still opens, through src/v1, but
index the collection again to make its queries faster, or to use `near` or `show`.

Odd and unknown terms can spoil all of a query's ratios, so `near` uses neither index. It reads every
sequence, on all cores, and src/near_match.stet tries each place in it. There's no table of names
either, so `show` reads the segments' sequences in turn until it finds the name.

The claims are beside the code, and their lemmas are in src/proofs. `stet prove --list-claims` lists
the claims.

## Speed
bench/ makes up 400,000 sequences with 24 million terms, in 101 MB of text, and 300 queries.

    $ python3 bench/make_load.py tmp/load
    $ python3 bench/time_load.py tmp/load tmp/seqfind

On four cores, indexing takes about half a second and 65 MB of memory, and makes a file of 187 MB. A
query with few matches takes about a millisecond, most of which goes in starting the program. One with
800,000 matches takes about 30 ms and 23 MB. A sequence is never split between segments, so one with
millions of terms is built on one core, and takes memory in proportion. Each match is
checked against every term of the query, so 2,000 terms that match in 3 million places take half a
minute.

With eight terms, `near` takes under half a second on that collection. If every place in 400,000
sequences nearly matches, it takes up to 2 s and 300 MB. It holds a whole sequence at a time, at about
20 bytes a term, and a long query with millions of matches is as slow as it is for `find`.

`show` takes up to 30 ms and 4 MB on that collection. It also holds the whole sequence, and one of 25
million terms takes 1.5 s and 740 MB.

## What's proved, and what's tested
The proofs are about calls that return, so it's only tested that a good index is never refused as
damaged, and that a command doesn't panic. So is the way that src/main.stet passes the query and the
index to the search.

### Proved, and where each proof stops
- **Formulas are exact.** Each match that `find` reports has a formula that turns the terms in the
  index file, at the sequence and place that it gives, into all of the query's terms. It's called plain
  exactly when they're equal. That covers reading the pages, unpacking the terms and reusing an earlier
  verdict, as long as nothing changes the file meanwhile. Fitting a formula never overflows.
- **A match stays inside its sequence.** One from `find` begins and ends within one record. A record is written
  with one run of a sequence's terms, which has no overflow in it and skips none, and reads back with
  the same terms, sequence and place. For both of these rules, it's only tested that the records
  are saved intact, that the lists of segments and records lead a search to them, and that each line
  of the collection gets the right number and name.
- **Plain matches come first, and ranking loses none.** Each match that goes into `find`'s ranking is
  printed once, and the kinds are in order. A line gives its own match's place, kind and formula, and
  "no match" is only reported if the ranking is empty. The order within a kind, and the name on each
  line, are only tested. The output is proved a piece at a time, with a list of the pieces in order,
  and it's only tested that standard output gets just those pieces.
- **Parts of finding every match.** Indexing gives each ratio the same code as a query does, and
  scaling or shifting the terms never changes it. When a record's places are tried, each gives a match
  if any scale and shift would fit there. That the indexes propose every matching place, and that each
  is tried and kept until the ranking, is only tested.
- **A near match is true.** Its formula gives at least five of the known terms, and its exceptions, two
  at most, are just the others. There's an expected value for just those exceptions and unknown terms
  that are against a term of the sequence, in order, and each is exact and in lowest terms. Putting
  those, the place and the kind together as a line is only tested.
- **A sequence's best near match is found.** If any scale, shift and starting place nearly match a
  sequence's terms, a match is found, and none ranks ahead of it. It's only tested that every sequence
  in the index is tried, whole and once, and that the lines are sorted and all printed.
- **A near match takes nothing from a neighbor.** Each term that a line is worked out from, even for an
  expected value, is at that place in a record of the sequence whose name is read for that line, as
  long as nothing changes the file meanwhile. As for `find`, it's only tested that the records are saved
  intact, with the right numbers and names.
- **`show` prints the named sequence's terms, and no other's.** Each term that it reads is at that place
  in a record of one sequence, whose stored name is exactly NAME, as long as nothing changes the file
  meanwhile. It prints one line or none. The line has those terms in plain decimal, from FROM on with
  none skipped, and only stops early where a term is absent. It's only tested that a name that's in the
  index is found, with all of its records, and that the warnings and the exit code are right. As for
  `find`, so is the saving of the records, with the right numbers and names.
- **Terms are read exactly.** A query, with any unknown terms, and the terms on a line of a collection,
  are read as the syntax in src/terms.stet says, even when that's done 64 bytes at a time. A term that
  doesn't fit in 64 bits is marked as an overflow, and a query that has one is refused. Splitting a
  collection into lines and names, and counting and reporting its overflows, are only tested.
- **A line that could lose terms is refused.** A batch of the collection is only accepted if none of
  its lines has a carriage return inside it, or a name that lacks the colon it needs. A batch is only
  given either mistake if it has such a line. It's only tested that the collection is cut into batches
  between lines, that each is checked before it's saved, and that the message names the earliest bad
  line.
- **`find`, `near` and `show` change no file, and indexing looks before it replaces one.** When indexing
  succeeds, its path has passed the check for being free, empty or an index, both before the first write
  and after the last. A file that isn't empty passes exactly when it begins with an index's whole mark,
  as long as nothing changes it during the check. It's only tested that a failed run leaves the file
  alone. A file that's saved there in the instant between the second check and the rename is still
  replaced.

For an index in the first format, only the fitting of formulas, the ranking and the printing are
proved. Reading its terms and places is only tested.

### Checked at run time
- Each suffix array is checked before it's saved, and indexing panics if it's wrong, which leaves any
  old index as it was. It's proved that only a sorted array of all the places can pass. That the sort
  always passes, and that the terms are numbered in the right order for it, is only tested.
- Every page that's read has the right checksum, and belongs at its place in this index. It's proved
  that a match's terms only come from such pages.
- In the first format, every match ends before its sequence does.

### Also tested
- The whole search is compared with a scan and with the first format's, and the suffix sort and the
  reading of a collection with slow, plain versions.
- A sequence's best near match is compared with that of a model that tries every choice of exceptions.
- test/large.py evaluates each printed formula, as it's written, in exact arithmetic, and works out
  the rest of each line of `near` from it. It also compares what `show` prints with the collection.
- A crash, a full disk or a second run leaves the old index or the new one.
