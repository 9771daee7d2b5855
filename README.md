# seqfind

Indexes a collection of integer sequences, and recognizes a few terms even when they're shifted,
scaled or started late.

    $ stet build -o tmp/seqfind
    $ tmp/seqfind index demo/classics.txt tmp/classics.idx
    indexed 168 terms in 12 sequences
    $ tmp/seqfind find tmp/classics.idx 9, 25, 49, 81, 121, 169
    triangular	term 2	scaled+shifted	q(n) = 8*a(n+1) + 1
    $ tmp/seqfind find tmp/classics.idx 7 15 31 63 127 255 | head -2
    mersenne	term 4	plain	q(n) = a(n+3)
    powers-of-2	term 4	shifted	q(n) = a(n+3) - 1

Each line has the sequence, the term where the match begins, the kind of match and the formula, with
tabs between them. `q` is your query and `a` is the sequence, and both count from 1. Plain matches
come first, then shifted ones, scaled ones, and those that are both. It takes three terms to find any
but a plain match. Every match is printed, and a sequence such as the powers of 2 matches all along
its length, so for just the best of each sequence, add `| awk '!seen[$1]++'`.

The exit code is 0 for success, 1 if nothing matches, and 2 for an error.

## Collections
Each line has a name and then its terms, separated by commas or spaces. Both `squares: 0 1 4 9` and
the OEIS's `A000290 ,0,1,4,9,` will do. Blank lines and lines that begin with `#` are skipped. To read
standard input, give `-` as the collection. After you edit a collection, index it again.

Terms are signed 64-bit integers. A larger term in a query is an error. One in the collection is
reported, and no match can include it, but the terms around it can still be found. Every query
says how many were left out in that way.

## How it works
The collection is cut into segments of about 2 MB of text, which are built on all cores and saved as
they're done. Each has:
- its sequences' names and bit-packed terms
- a suffix array, which is sorted with a small number in place of each distinct term
- an index of the reduced ratios of successive differences, each of which has a short code.

A query of one or two terms is looked up in the suffix arrays. A longer one is looked up by its ratios,
which find plain and transformed matches alike. Either way, the index only proposes places, and
src/formula.stet checks each against the terms. The file is made of checksummed pages, of which a query
reads only those that it needs. An index from before segments still opens, through src/v1, but index
the collection again to make its queries faster.

## Speed
bench/ makes up 400,000 sequences with 24 million terms, in 101 MB of text, and 300 queries.

    $ python3 bench/make_load.py tmp/load
    $ python3 bench/time_load.py tmp/load tmp/seqfind

On four cores, indexing takes about 0.45 seconds and 65 MB of memory, and makes a file of 187 MB. A
query with few matches takes about a millisecond, most of which goes in starting the program. One with
800,000 matches takes about 30 ms and 23 MB. A sequence is never split between segments, so one with
millions of terms is built on one core, and takes memory in proportion.

## What's proved, and what's tested
Proved:
- A formula that's fitted to some stored terms reproduces every term of the query exactly, and fitting
  it never overflows. If any scale and shift would fit those terms, a formula is found. It's called
  plain exactly when the terms equal the query. Storing it in 32-bit numbers doesn't change it.
- Among formulas with such small numbers, a plain match has a lower sorting key than any other.
- A search of an old index returns its plain matches ahead of the others, and ranking loses none.
- An index is only saved to a path that has passed the check for being free, empty or an index. That
  check itself is only tested.

Checked at run time:
- Every match ends before its sequence does.
- Every page that's read has the right checksum, and belongs at its place in this index.

Only tested:
- That the indexes propose every matching place and give back the right terms, and that a formula is
  only reused for the same terms. That includes the claim that indexing gives each ratio the same code
  as a query does. The suffix sort and the whole search are compared with slow, plain versions.
- That the matches from all of the segments are printed in order of rank, with none lost.
- Reading collections and queries, reporting overflow, and writing a formula as text. test/large.py
  evaluates each printed formula in exact arithmetic.
- That a crash, a full disk or a second run leaves the old index or the new one.
