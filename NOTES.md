# Notes

## Open questions about the spec
None.

## Rules that must always hold
1. Usufruct and bare ownership each total exactly one, or the file is refused.
2. A person named in several branches receives the exact sum of those fractions. Nothing is rounded.
3. Two remainder claims in the same group are always reported as ambiguous, whatever periods or
   hyphens follow them and whatever names look alike.
4. A share of the usufruct never counts as bare ownership, nor the other way round.
5. I'm never told that the old reader or the rewritten file agrees when somebody's share differs.
6. None of my files is ever overwritten.
7. Writing `à` before a recipient never changes anybody's share.
8. No report ever lists two holders whose names look alike.
9. The euros add up to exactly the price, and everybody's amount is less than a cent from their exact
   part of it.
10. A holder's full ownership plus usufruct only is their usufruct in the first table, and likewise
    for bare ownership.
11. No report shows a share that I marked `PP` as anything but full ownership.
12. `PP` never makes two holders out of one person.
13. No letter that's joined to a fraction ever ends up in a holder's name.
14. Typing a name in capitals, with its accents kept, never makes a second holder.
15. No price that I give is ever silently ignored.

## Other rules
- A name is one or more words on one line. A word begins with a letter, and may also have accents,
  hyphens, periods and apostrophes, but no digits and no invisible characters.
- `reste`, `US`, `NP` and `PP` may be in any case, and can't be a word of a name, with or without
  periods or hyphens after them. So `Marc Reste. Roux` is a syntax error.
- `PP` may be on an earlier line than its recipient. The report gives the line of the name.
- `PP` that meets a split is a syntax error even if the share is 0, or both sides name the same people.
- `à` may be on an earlier line than its recipient. It has to be a word by itself, so `À. Roux` and
  `à-Odile` are names.
- An accent is one of Unicode's marks from U+0300 to U+036F, typed alone or as part of a letter. So ø
  and ł don't look like o and l. The Greek iota subscript counts as ι, as it does in capitals.
- Names that look alike refuse the file even if one of them has a share of 0.
- Holders of usufruct are listed first, and then the others, each in the file's order and under the
  first spelling that's met that way.
- A share is always written as a fraction, such as `1/1`. `0/1` is allowed, and there's no limit on
  the digits. The report shows fractions in lowest terms.
- `1/0ème` is refused for dividing by zero, since that's the first of its two mistakes.
- A remainder of 0 is allowed, and its holder is listed with a share of 0.
- Every group balances by itself. One that gives out too much can't make up for another.
- The rewritten file is what the old writer makes of the old reader's parse. It's saved with a new
  file's usual permissions, whatever the original's are.
- A semicolon after a group's last entry is refused, since a name may be missing there.
- No-break spaces are spaces, and a byte-order mark is skipped. Lines are counted by line feeds.
- A comment ends at any kind of line break. A page break, or any other that isn't a line feed or a
  carriage return, is a syntax error.
- A refusal lists every faulty group, and then each set of names that look alike, in the order that
  the sets first appear. A set has each of its people once, in the file's order, with the spelling
  and line where the file first names them.
- If the file doesn't parse, the refusal lists just the first syntax error and then every group with
  two remainders, going by the brackets as they're written.
- A refusal ends with what the old reader makes of the file, which doesn't change the exit code.
- Brackets may nest 999 deep. A deeper file is refused, to keep within the stack and memory.
- A file of 100,000 holders takes well under a minute, even if one of them has 9,999 unlike fractions.
  It takes longer if many of the holders have shares with thousands of digits.
- If `--rewrite` can't save, the report is still printed, and the exit code is 2.
- If the report can't be printed in full, as after `| head`, nothing is saved, and the exit code is 2.
- A name with a letter that's too new for the Python in use is read, but the old reader refuses it,
  so the exit code is 3.
- A price has at least one digit before its decimals, and no sign, spaces or thousands separators. It
  may be 0.
- An age is digits alone. The name before it may have spaces around it, but no `à` or `PP`.
- Two ages for one person are an error even if they're equal, or aren't needed.
- A malformed price or age, or `--age` without `--price`, exits with 2 before the file is read, like
  any wrong command line. Whose ages they are is only looked at once the file is accepted.
- All the mistakes in whose ages are given are listed at once: the unknown and repeated names in the
  order typed, and then everybody who lacks an age, in the table's order.
