# Notes

## Rules that must always hold
1. Usufruct and bare ownership each total exactly one, or the file is refused.
2. A person named in several branches receives the exact sum of those fractions. Nothing is rounded.
3. Two remainder claims in the same group are always reported as ambiguous, whatever periods or
   hyphens follow them and whatever names look alike.
4. A share of the usufruct never counts as bare ownership, nor the other way round, and no report
   shows a share that's marked `PP` as anything but full ownership.
5. Writing `à` before a recipient never changes anybody's share.
6. One person never becomes two holders through `PP`, or through typing their name in capitals with
   its accents kept, and no report ever lists two holders whose names look alike.
7. No letter that's joined to a fraction ever ends up in a holder's name.
8. The old reader or the rewritten file is never said to agree when somebody's share differs.
9. No file is ever overwritten.
10. No price is ever silently ignored. The euros add up to exactly the price, and everybody's amount
    is less than a cent from their exact part of it.
11. A holder's full ownership plus usufruct only is their usufruct in the first table, and likewise
    for bare ownership.

## Other rules
These are the rules that neither SPEC.md nor README.md gives.

### The shorthand
- A share is always written as a fraction, such as `1/1`, with no limit on the digits. It can't
  divide by zero.
- A fraction or a remainder may be 0, and its holder is listed with a share of 0. Such a share still
  refuses the file if it's marked `PP` and meets a split, or if its holder looks like another.
- `reste`, `US`, `NP` and `PP` may be in any case, and can't be a word of a name, with or without
  periods or hyphens after them. So `Marc Reste. Roux` is a syntax error.
- `à` and `PP` may be on an earlier line than their recipient. The report gives the line of the name.
- A semicolon after a group's last entry is refused, since a name may be missing there.
- No-break spaces are spaces, and a byte-order mark is skipped. Lines are counted by line feeds.
- A comment ends at any kind of line break. A page break, or any other that isn't a line feed or a
  carriage return, is a syntax error.
- Brackets may nest 999 deep. A deeper file is refused, to keep within the stack and memory.

### Names
- A name is one or more words on one line. A word begins with a letter, and may also have accents,
  hyphens, periods and apostrophes, but no digits and no invisible characters.
- `à` only counts as a word by itself, so `À. Roux` and `à-Odile` are names.
- An accent is one of Unicode's marks from U+0300 to U+036F, typed alone or as part of a letter. So ø
  and ł don't look like o and l. The Greek iota subscript counts as ι, as it does in capitals.
- A name with a letter that's too new for the Python in use is read, but the old reader refuses it,
  so the exit code is 3.

### The report and the rewritten file
- Holders of usufruct are listed first, and then the others, each in the file's order and under the
  first spelling that's met that way. Fractions are shown in lowest terms.
- The rewritten file is what the old writer makes of the old reader's parse. It's saved with a new
  file's usual permissions, whatever the original's are.
- If `--rewrite` can't save, the report is still printed. If the report can't be printed in full, as
  after `| head`, nothing is saved. The exit code is 2 either way.
- A file of 100,000 holders takes well under a minute, even if one of them has 9,999 unlike fractions.
  It takes longer if many of the holders have shares with thousands of digits.

### Refusals
- A refusal lists every faulty group, and then each set of names that look alike, in the order that
  the sets first appear. A set has each of its people once, in the file's order, with the spelling
  and line where the file first names them.
- If the file doesn't parse, the refusal lists just the first syntax error and then every group with
  two remainders, going by the brackets as they're written. What stands directly inside braces is no
  group, even if the closing brace is missing.
- A refusal ends with what the old reader makes of the file, which doesn't change the exit code.

### Prices and ages
- A price has at least one digit before its decimals, and no sign, spaces or thousands separators. It
  may be 0.
- An age is digits alone. The name before it may have spaces around it, but no `à` or `PP`.
- A malformed price or age, or `--age` without `--price`, is reported before the file is read.
- Once the file is accepted, all the mistakes in whose ages are given are listed at once: the unknown
  and repeated names in the order typed, and then everybody who lacks an age, in the table's order. A
  second age is a mistake even if it equals the first, or isn't needed.
