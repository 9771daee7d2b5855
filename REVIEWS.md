# Reviews

## 2027-01-07, of 7dccd7d
A second look at the same code, where the review below didn't go. One bug was found, in the speed of
long queries. No answer was wrong. The bug below, with the byte order mark, is still there.

### Bug: a long query with few matches, or none, can take minutes
It takes a sequence with millions of terms in a regular pattern, and a query of thousands, so few users
will meet it. Here one term of the query is repeated:

    $ { printf 'naturals: '; seq -s ' ' 10000000; } | seqfind index - n.idx
    $ seqfind find n.idx $(seq 1000) $(seq 1000 1999)
    seqfind: no match

**The right answer** is that one, in a few seconds at most. The same program gives it in 0.07 s from an
index in the first format (made by 7a1383c), though README.md says that indexing again makes queries
faster. If a term is skipped and not repeated, it takes 0.01 s. README.md only warns of long queries
that have millions of matches.

**The program** took 55 s, and 72 s in another run. `near` took 7 minutes to say "no match" to those
terms, and 33 s for just 200 of them, `$(seq 100) $(seq 100 199)`.

A query with no mistake in it can be as slow. With floor(n * phi) for n up to 10 million as the
collection, and its first terms as the query:

| Terms | Lines from `find` | `find` | `find`, first format | `near` |
|-|-|-|-|-|
| 10,000 | 1,729 | 19 s | 1.0 s | 1.2 s |
| 100,000 | 155 | 167 s | 1.0 s | 1.5 s |

### For the owner to decide
These two aren't in README.md or NOTES.md:
- **A collection that's cut short gets a wrong last term.** If the input stops inside the 132 of
  `catalan: 1, 1, 2, 5, 14, 42, 132`, as after a broken download, it replaces the good index with exit 0,
  and `show` ends `42, 13`. The only sign is the missing line feed, which gets no warning.
- **An empty argument is skipped in a query,** as when a script's variable is unset. So
  `near c.idx 1 1 2 "" 14 42 132` moves the later terms up a place and says "no match", where `_` finds
  `catalan`. Between commas, a missing term is refused.

These are stated limits, and behave as README.md says:
- With the rename held up for two seconds, a collection that was written to the output's path in that
  time was destroyed, with exit 0.
- Spaces as thousands separators get no warning either: `1 000 000` is 1, 0, 0.

### What was tried
- **Repetitive sequences.** About 30,000 collections of self-similar, periodic and long constant runs,
  some with overflows or empty segments, were indexed with no panic. On them, 33,000 runs of `find` gave
  just the places, kinds and order of a scan. Seven classic sequences of 10 million terms, such as
  Thue-Morse and Kolakoski, gave the same lines in both formats.
- **Other machines and builds.** bench/'s index is the same, byte for byte, on one to four cores and
  without AVX-512. 306 queries of it printed the same from both formats, and from the build of 7a1383c.
- **Failing calls.** Errors were injected into reads of the index, and into opens, writes, syncs and the
  rename. Each gave the right answer or an error, and left the old index or the new one, with one
  exception. If every `preadv2` is refused as unsupported, `index - c.idx < file` reads nothing, and
  saves an empty index with exit 0. That seems to be in Stet's library, and wasn't seen without injection.
- **Interruptions.** Five signals during indexing, stopping and resuming, a pause of two minutes in the
  input or the output, non-blocking and full pipes, closed streams, a terminal, and low limits on open
  files and file size. None lost a line or an old index.
- **Odd paths and shapes.** Paths of 255 bytes or not in UTF-8, `/dev/stdin`, ten million one-term
  sequences, a million overflows in one sequence, terms of 50 million digits, and 50,000 unknowns.

## 2027-01-07, of e05e8c5
One small bug was found, in the reading of names. No formula, place, order or term was wrong.

### Bug: joining two files hides a byte order mark in a name
Both files begin with a UTF-8 byte order mark, as some Windows programs write them, and each indexes
correctly by itself.

    $ printf '\357\273\277catalan: 1, 1, 2, 5, 14\r\n' > a.txt
    $ printf '\357\273\277pell: 0, 1, 2, 5, 12\r\n' > b.txt
    $ cat a.txt b.txt | seqfind index - c.idx
    indexed 10 terms in 2 sequences
    $ seqfind find c.idx 0 1 2 5 12
    pell	term 1	plain	q(n) = a(n)
    $ seqfind show c.idx pell
    seqfind: nothing to show

**The right answer** is `pell: 0, 1, 2, 5, 12`, or else for indexing to refuse line 2. NOTES.md says
that a name is printable and unique, and `show` is there to show the sequence that a match named.

**The program** kept the mark, which can't be seen, at the front of `pell`, and gave no warning. In the
same way:
- `echo 'catalan: 7, 7, 7' | cat - a.txt` is indexed, where the repeated name should be refused. Then
  `find c.idx 1 1 2 5 14` says `catalan`, and `show c.idx catalan` prints `catalan: 7, 7, 7`, which is
  another sequence. `cat a.txt a.txt` is accepted too.
- If the second file begins with the comment `#old: 4, 5, 7`, that's indexed, and `find` matches it.

### For the owner to decide
None of these breaks a rule, but each could mislead a user. These three aren't in README.md or NOTES.md:
- **Empty input replaces a good index.** `gzip -dc missing.gz | seqfind index - c.idx` says "indexed 0
  terms in 0 sequences" and exits with 0, and every query then gets "no match". Someone who only has
  the index loses everything. A file that begins with a comment, and ends its lines with U+2028 or
  U+0085, does the same.
- **A blank cell between tabs is skipped.** `t<TAB>1<TAB><TAB>3<TAB>8` is read as 1, 3, 8, so the later
  terms move up a place. With commas, it's refused.
- **Other invisible characters can be in a name:** a no-break space, a zero-width space, a soft hyphen
  or a word joiner. With a no-break space before the colon of `fib: 1 1 2 3`, `show c.idx fib` has
  nothing to show.

These two are the open questions in NOTES.md:
- **`show` exits with 0 for part of a sequence.** `gap: 3 1 4 99999999999999999999 5 9` is shown as
  `gap: 3, 1, 4`. There's a warning, but a script that copies the line loses the rest.
- **`show` can't tell which sequences end in overflows.** A sequence with only overflows gets the same
  "nothing to show" as a wrong name. One overflow anywhere makes every whole sequence warn that it "may
  have more", so on a real collection the warning says nothing.

These are stated limits, and behave as README.md says:
- `a-1,2,4,9` loses its -1 to the name, and `1,024` is two terms, both with no warning.
- A sequence that was added to the collection after indexing gets "no match".
- An index with a changed term and a new checksum shows the wrong term.
- A query of 2,000 terms that matches in 3 million places takes 18 s.

### What was tried
- **Answers.** About 39,000 runs each of `find` and `show`, and 14,000 of `near`, gave just the output
  and exit code of a new model in exact arithmetic. The 1,500 random collections had ties, constant
  runs, terms at the ends of 64 bits, overflows, long names and several segments.
- **Text.** Odd names, separators, line endings and encodings, negative terms in queries, names that
  look like options, and joined or doubled collections.
- **Damage.** Indexes of both formats were cut short, lengthened, had bits flipped, and had pages
  zeroed, swapped or taken from another index. Each gave an error or the right answer.
- **Files.** Links, folders, pipes and the collection itself as the output; `show` piped into `index`;
  two indexings at once, during queries; an index overwritten while in use; a killed indexing; and a
  file that arrives during one. No other file was harmed. The instant before the rename wasn't tried.
- **Size.** Exactly 2^31 - 1 terms and sequences are indexed in 50 s and can be searched, and one more
  is refused. One sequence of 150 million terms works, as do long repetitive ones.

### What's called proved
In a scratch copy, each of these slips left the claims in the files around it proved. The tests weren't
run on them. README.md now says that these jobs are only tested.
- Indexing leaves out every run of just one term.
- A page's checksum covers only its first eight bytes.
- `near` prints the wrong bytes as a name.
- The words "plain" and "shifted" change places in the output.
