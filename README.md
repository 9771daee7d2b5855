# seqfind

You've computed a few terms of something, and wonder whether it's already in your collection of integer
sequences. seqfind tells you, even if your terms start late, have been shifted by adding a constant, or
have been scaled. It prints each sequence that matches, the term where the match begins, and the
formula that connects the two.

## Finding your terms
Build the program, and write a collection. Each line has a name and then its terms.

    $ stet build -o tmp/seqfind
    $ cat > tmp/mine.txt <<END
    # My sequences
    catalan: 1, 1, 2, 5, 14, 42, 132, 429
    triangular: 0, 1, 3, 6, 10, 15, 21, 28
    powers-of-2: 1, 2, 4, 8, 16, 32
    mersenne: 1, 3, 7, 15, 31, 63
    END

Terms are separated by commas or spaces, and the OEIS's `A000290 ,0,1,4,9,` will do too. Blank lines and
lines that begin with `#` are skipped. There's a longer collection in demo/classics.txt.

Index the collection, and then look for your terms in the index. **Index it again whenever you edit it,**
since the answers come from the index alone, and nothing warns you that it's out of date.

    $ tmp/seqfind index tmp/mine.txt tmp/mine.idx
    indexed 28 terms in 4 sequences
    $ tmp/seqfind find tmp/mine.idx 9 25 49 81 121
    triangular	term 2	scaled+shifted	q(n) = 8*a(n+1) + 1
    $ tmp/seqfind find tmp/mine.idx 1 3 7 15 31 63
    mersenne	term 1	plain	q(n) = a(n)
    powers-of-2	term 1	scaled+shifted	q(n) = 2*a(n) - 1

In a formula, `q` is your query and `a` is the sequence, and both count from 1. Plain matches come first,
then shifted ones, scaled ones, and those that are both. It takes three terms to find any but a plain
match. Every match is printed, and some sequences match all along their length, so for just the best of
each sequence, add `| awk '!seen[$1]++'`.

For a script, the columns have tabs between them, and `index` reads standard input if the collection is
`-`. The exit code is 0 for success, 1 if nothing matches or there's nothing to show, and 2 for an error.
A blank argument among your terms is refused, so an unset variable in quotes can't go unnoticed.

## If some of your terms are wrong or unknown
`near` finds a sequence even if one or two of your terms don't fit it. Write `_` for a term that you
don't know.

    $ tmp/seqfind near tmp/mine.idx 0 1 1 2 5 14 42 132
    catalan	term 1	nearly plain	q(n) = a(n-1), except q(1) = 0
    $ tmp/seqfind near tmp/mine.idx 1 1 2 5 15 42 132 _
    catalan	term 1	nearly plain	q(n) = a(n), except q(5) = 15	expected q(5) = 14, q(8) = 429

At least five of your known terms have to agree with the formula, and two at most may be exceptions. A
term also counts as an exception if it falls before the sequence, after it, or against a term that's too
large to store. The last column says what the formula gives for each exception and each unknown, wherever
the sequence has a term for it.

Each sequence gets one line, for its best match, and `term` is where your first term that agrees falls in
it. Lines with fewer exceptions come first, and the rest of the order is as for `find`.

## Looking at a sequence
`show INDEX NAME [FROM]` prints a sequence as a line of a collection. Give the whole name, in the same
case. FROM is the number of the term to begin at, as a match gives it, and is 1 if you leave it out.

    $ tmp/seqfind show tmp/mine.idx catalan 5
    catalan: 14, 42, 132, 429

## What's proved, and what's only tested
What's proved holds for every input, and the compiler checks the proof. What's tested has been tried on
many examples, often against a slow, plain version of the program.

The proofs begin from what's in the index file, and assume that nothing changes it while it's being read.
So **it's only tested that the index holds your whole collection,** with each term under the right name.
It's also only tested that your arguments are what reach the search, that a match is printed with the
right name and the right word for its kind, and that a command doesn't crash or refuse a good index.

### Answers
- **Every formula from `find` is exact.** It turns consecutive terms of one sequence into all of yours,
  and working it out never overflows. A match ranks as plain exactly when the terms are equal.
- **`find` prints each match that it found once, with the kinds in order.** It only exits with "no match"
  if it found none. The order within a kind is only tested, and so is that nothing else is printed.
- **It's only tested that `find` misses no match,** though some steps are proved. When it compares your
  terms with a sequence's, it finds a formula if any scale and shift connect them, however large those
  are. Its shortcut for long queries never discards a match. And scaling or shifting your terms doesn't
  change the ratios of differences that it looks them up by.
- **A near match is true.** Its formula gives at least five of your known terms, and its exceptions, two
  at most, are just the others. Its expected values are exact, and none is missing or comes from another
  sequence. Writing all of that as a line is only tested.
- **`near` finds the best match in the terms that it reads.** It's only tested that it reads every
  sequence, whole and once, and prints all of the lines in order.
- **`show` prints terms of the sequence that you named, and of no other,** from FROM on and with none
  skipped. It warns exactly when what it read has a term from there on that was too large to store. It's
  only tested that it finds every name, reads to the sequence's end, and gives the right warning and
  exit code.

### Your input and your files
- **Terms are read exactly.** One that's too large is never taken for another number, and a query that
  has one, or has a blank argument, is refused. The messages are only tested, and so are telling a name
  from its terms and counting a collection's large terms.
- **The rules under Limits on carriage returns, colons and invisible characters are applied exactly.**
  It's only tested that a long collection is divided between its lines and checked throughout, and that
  the message names the earliest bad line.
- **`find`, `near` and `show` change no file.**
- **Indexing only succeeds if it counted a sequence, and the output was missing, empty or an index.** It
  looks at the output both before and after it writes. It's only tested that the count is right, and that
  a failure, a crash, a full disk or a second run leaves the old file or the whole new index.
- **A match's terms only come from parts of the index that passed a checksum.** It's only tested that
  damage always fails that check.
- **The index's sorted list is checked each time that it's built.** It's proved that only a complete,
  sorted list passes, and otherwise indexing stops and leaves the old index. It's only tested that the
  list always passes, and that its order is the one that a search expects.

## Limits
### Large terms
A term has to fit in a signed 64-bit integer, which goes up to about 9.2 × 10^18. A larger one is called
an overflow, and is an error in a query. One in a collection is reported and left out of the index, but
the terms around it can still be found. `find` and `near` say how many were left out.

`show` stops before the first overflow. It says which term that is and, if a later one fits, which FROM
goes on after it. If term FROM is itself an overflow, that's an error.

### What gets no warning
- A comma always separates terms, so `1,024` is the two terms 1 and 24.
- A blank cell between tabs is skipped, so the later terms move up. Between commas, it's refused.
- A collection that's cut off inside a term is indexed as it stands, so a final `132` may become 13.
- A name can swallow a term that's joined to it by `-`, `_` or `.`, so `a-1,2,4` is a sequence named `a-1`.
- Different names can look alike, since they're compared byte for byte. A Latin `a` and a Cyrillic `а`
  differ, as do the two ways to write `é`, and a few characters such as variation selectors can't be seen.
- A few small terms nearly match many sequences by chance. `0 1 0 1 1 0 1 0` nearly matches one in seven
  of the made-up ones below. So treat a near match as a hint, and check it against more or larger terms.
- A file that arrives at the output's path in the instant after indexing's last look is still replaced.
- The checksums only catch accidents. A forged index can give wrong answers, or crash the program.

### Collections that are refused
- A collection needs at least one sequence, though that may have no terms. Comments don't count. As
  with any refusal, the output is left as it was.
- Lines end with a line feed, with or without a carriage return before it. A carriage return in
  the middle of a line is refused, even in a comment, so convert a file whose lines end in those alone.
- A name with a digit in it needs a colon straight after it, unless it begins with an ASCII letter and has
  only ASCII letters, digits, `-`, `_` and `.`. So `k=1 1 2` is refused, while `k=1: 1 2` is fine.
- A name can't have an invisible character from Unicode's controls, space separators or format characters
  (Cc, Zs and Cf), or another that's unsafe for a terminal. That rules out no-break and zero-width spaces.
  A byte order mark is skipped at the start of any line, so files that begin with one can be joined.

### Time and memory
These figures are from four cores, and a slower or busier machine can take twice as long. Most are for
a made-up collection of 400,000 sequences and 24 million terms, which is 101 MB of text.

| On that collection | Time | Memory |
|-|-|-|
| `index`, which makes a file of nearly 200 MB | half a second | 65 to 80 MB |
| `find` with few matches | a millisecond | |
| `find` with 800,000 matches | 40 ms | 23 MB |
| `near` with eight terms | up to a second | 30 MB |
| `near`, if every sequence nearly matched all along its length | up to 2 s | up to 300 MB |
| `show` | up to 30 ms | 4 MB |

A single sequence with millions of terms costs more:
- It's indexed on one core, and takes memory in proportion to its length.
- `near` and `show` hold all of it. `near` takes about 20 bytes a term, and `show` takes up to 1.5 s and
  740 MB for 25 million terms.
- Against 10 million regular terms, `find` takes a second or two at most if it has few matches, however
  long the query is. But 2,000 terms that match 3 million times take 15 to 30 seconds.
- **`near` is slow for a long query against a long, regular sequence,** even if nothing matches, since its
  time can grow as the product of the two lengths. Against the first 10 million naturals, the 200 terms
  `$(seq 100) $(seq 100 199)` take 20 to 40 seconds, and 2,000 such terms take several minutes. So try
  a few dozen terms first.

### Indexes from earlier releases
`index` writes the third format, which is the one that the rest of this page describes. Indexing the
collection again lifts the limits of the other two.
- **The second format** works for all three queries, but can't tell whether a sequence ends in overflows,
  as the factorials do. So if its collection had any, `show` warns at the end of every sequence that it
  may have more.
- **The first format** only works for `find`, which gives the same answers more slowly. If the terms often
  repeat, a long query can be slow even with no match. Only the fitting of formulas, the ranking and the
  printing are proved for it. Reading its terms is only tested, and each match is checked, as it's
  found, to end within its sequence.

## For programmers
The collection is cut into segments of about 2 MB of text, which are built on all cores (src/index.stet).
Each has its sequences' names and packed terms, its own suffix array, and an index of the reduced ratios
of successive differences, in which rare ratios share a code. A query of one or two terms is looked up in
the suffix arrays, and a longer one by its ratios, which find plain matches too. Either way, the index
only proposes matches, and src/formula.stet decides, after src/sieve.stet has thinned out a long query's.
`near` and `show` use neither index, and read the sequences in turn (src/sequences.stet).
src/formats.stet says which formats each command opens.

Claims are beside the code, with their longer lemmas in src/proofs, and `stet prove --list-claims` lists
them. Each module's tests are beside it, src/commands tests the whole commands, and test/ runs the built
program on large inputs. NOTES.md has the finer rules. To check a change, and to time it:

    $ stet prove --thorough && stet test --thorough --scripts
    $ python3 bench/make_load.py tmp/load
    $ python3 bench/time_load.py tmp/load tmp/seqfind
