# seqfind

Indexes a collection of integer sequences, and recognizes a few terms even when they're shifted,
scaled or started late.

    $ stet build -o tmp/seqfind
    $ tmp/seqfind index demo/classics.txt tmp/classics.idx
    indexed 168 terms in 12 sequences
    $ tmp/seqfind find tmp/classics.idx 9, 25, 49, 81, 121, 169
    triangular	term 2	scaled+shifted	q(n) = 8*a(n+1) + 1
    $ tmp/seqfind find tmp/classics.idx 7 15 31 63 127 255 | head -2
    mersenne	term 4	plain	q(n) = a(n+3)
    powers-of-2	term 4	shifted	q(n) = a(n+3) - 1

Each line has the sequence, the term where the match begins, the kind of match and the formula, with
tabs between them. `q` is your query and `a` is the sequence, and both count from 1. Plain matches
come first, then shifted ones, scaled ones, and those that are both. It takes three terms to find any
but a plain match. Every match is printed, and a sequence such as the powers of 2 matches all along
its length, so for just the best of each sequence, add `| awk '!seen[$1]++'`.

The exit code is 0 for success, 1 if nothing matches, and 2 for an error.

## Collections
Each line has a name and then its terms, separated by commas or spaces. Both `squares: 0 1 4 9` and
the OEIS's `A000290 ,0,1,4,9,` will do. Blank lines and lines that begin with `#` are skipped. To read
standard input, give `-` as the collection. After you edit a collection, index it again.

Terms are signed 64-bit integers. A larger term in a query is an error. One in the collection is
reported, and no match can include it, but the terms around it can still be found. Every query
says how many were left out in that way.

## How it works
Each distinct term gets a number, the sequences are laid end to end with a gap after each, and a
suffix array is built in linear time. The same is done with the reduced ratios of successive
differences. All of it is bit-packed into checksummed pages, of which a query reads only those that it
needs. The suffix arrays propose places, and src/formula.stet checks each against the terms.

On four cores, 400,000 made-up sequences with 18 million terms take 4 seconds and 1 GB of memory to
index, and make a file of 450 MB. A six-term query takes a few milliseconds, and about a microsecond
more for each match.

## What's proved, and what's tested
Proved:
- A formula that's fitted to some stored terms reproduces every term of the query exactly, and fitting
  it never overflows. If any scale and shift would fit those terms, a formula is found. It's called
  plain exactly when the terms equal the query.
- A search returns its plain matches ahead of the others, and ranking loses none.
- An index is only saved to a path that has passed the check for being free, empty or an index. That
  check itself is only tested.

Checked at run time:
- Every match ends before its sequence does.
- Every page that's read has the right checksum, and belongs at its place in this index.

Only tested:
- That the indexes propose every matching place and give back the right terms. The suffix sort and the
  whole search are compared with slow, plain versions.
- Reading collections and queries, reporting overflow, and writing a formula as text. test/large.py
  evaluates each printed formula in exact arithmetic.
- That a crash, a full disk or a second run leaves the old index or the new one.
