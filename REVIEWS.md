# Reviews

## 2027-01-07, of e05e8c5
One small bug was found, in the reading of names. No formula, place, order or term was wrong.

### Bug: joining two files hides a byte order mark in a name
Both files begin with a UTF-8 byte order mark, as some Windows programs write them, and each indexes
correctly by itself.

    $ printf '\357\273\277catalan: 1, 1, 2, 5, 14\r\n' > a.txt
    $ printf '\357\273\277pell: 0, 1, 2, 5, 12\r\n' > b.txt
    $ cat a.txt b.txt | seqfind index - c.idx
    indexed 10 terms in 2 sequences
    $ seqfind find c.idx 0 1 2 5 12
    pell	term 1	plain	q(n) = a(n)
    $ seqfind show c.idx pell
    seqfind: nothing to show

**The right answer** is `pell: 0, 1, 2, 5, 12`, or else for indexing to refuse line 2. NOTES.md says
that a name is printable and unique, and `show` is there to show the sequence that a match named.

**The program** kept the mark, which can't be seen, at the front of `pell`, and gave no warning. In the
same way:
- `echo 'catalan: 7, 7, 7' | cat - a.txt` is indexed, where the repeated name should be refused. Then
  `find c.idx 1 1 2 5 14` says `catalan`, and `show c.idx catalan` prints `catalan: 7, 7, 7`, which is
  another sequence. `cat a.txt a.txt` is accepted too.
- If the second file begins with the comment `#old: 4, 5, 7`, that's indexed, and `find` matches it.

### For the owner to decide
None of these breaks a rule, but each could mislead a user. These three aren't in README.md or NOTES.md:
- **Empty input replaces a good index.** `gzip -dc missing.gz | seqfind index - c.idx` says "indexed 0
  terms in 0 sequences" and exits with 0, and every query then gets "no match". Someone who only has
  the index loses everything. A file that begins with a comment, and ends its lines with U+2028 or
  U+0085, does the same.
- **A blank cell between tabs is skipped.** `t<TAB>1<TAB><TAB>3<TAB>8` is read as 1, 3, 8, so the later
  terms move up a place. With commas, it's refused.
- **Other invisible characters can be in a name:** a no-break space, a zero-width space, a soft hyphen
  or a word joiner. With a no-break space before the colon of `fib: 1 1 2 3`, `show c.idx fib` has
  nothing to show.

These two are the open questions in NOTES.md:
- **`show` exits with 0 for part of a sequence.** `gap: 3 1 4 99999999999999999999 5 9` is shown as
  `gap: 3, 1, 4`. There's a warning, but a script that copies the line loses the rest.
- **`show` can't tell which sequences end in overflows.** A sequence with only overflows gets the same
  "nothing to show" as a wrong name. One overflow anywhere makes every whole sequence warn that it "may
  have more", so on a real collection the warning says nothing.

These are stated limits, and behave as README.md says:
- `a-1,2,4,9` loses its -1 to the name, and `1,024` is two terms, both with no warning.
- A sequence that was added to the collection after indexing gets "no match".
- An index with a changed term and a new checksum shows the wrong term.
- A query of 2,000 terms that matches in 3 million places takes 18 s.

### What was tried
- **Answers.** About 39,000 runs each of `find` and `show`, and 14,000 of `near`, gave just the output
  and exit code of a new model in exact arithmetic. The 1,500 random collections had ties, constant
  runs, terms at the ends of 64 bits, overflows, long names and several segments.
- **Text.** Odd names, separators, line endings and encodings, negative terms in queries, names that
  look like options, and joined or doubled collections.
- **Damage.** Indexes of both formats were cut short, lengthened, had bits flipped, and had pages
  zeroed, swapped or taken from another index. Each gave an error or the right answer.
- **Files.** Links, folders, pipes and the collection itself as the output; `show` piped into `index`;
  two indexings at once, during queries; an index overwritten while in use; a killed indexing; and a
  file that arrives during one. No other file was harmed. The instant before the rename wasn't tried.
- **Size.** Exactly 2^31 - 1 terms and sequences are indexed in 50 s and can be searched, and one more
  is refused. One sequence of 150 million terms works, as do long repetitive ones.

### What's called proved
In a scratch copy, each of these slips left the claims in the files around it proved. The tests weren't
run on them. README.md now says that these jobs are only tested.
- Indexing leaves out every run of just one term.
- A page's checksum covers only its first eight bytes.
- `near` prints the wrong bytes as a name.
- The words "plain" and "shifted" change places in the output.
