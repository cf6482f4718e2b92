# Property share notation reader

Reads a French notary's ownership shorthand, and prints each holder's share of the usufruct and of
the bare ownership, with the arithmetic. It checks those shares against the older Python reader in
legacy/, and against its own reading of the file as the older Python writer rewrites it.

Build it with Python 3.11 or later and a C compiler installed, and ship all of out/.

    stet release -o out/shares
    out/shares examples/varenne.txt
    out/shares examples/varenne.txt --rewrite tidy.txt

`--rewrite` saves the rewritten file, if everything agrees and the name is free. It has no comments,
and its fractions are in lowest terms.

| Exit code | Meaning |
|-|-|
| 0 | The file is accepted, and both comparisons agree. |
| 1 | The file is refused. The reasons go to standard error, and no shares are printed. |
| 2 | The command line is wrong, or a file couldn't be read or saved. |
| 3 | The shares are printed, but a comparison differs or couldn't be made. |

## The shorthand

    # The Varennes' house, after Henri's death. Everyone here is invented.
    1/2 Odile Varenne;
    1/10 Marc Varenne;
    reste {
      US Odile Varenne;
      NP (Marc Varenne; Léa Varenne; (Hugo Sorel; Inès Sorel))
    }

A file is UTF-8 text. It's one *group*, with semicolons between its entries. An entry goes to a
person, to a group in parentheses or to a split in braces.

| Write | For |
|-|-|
| `1/3 X` | A third of what this group received. |
| `reste X` | What this group's fractions leave over. A second one in the group is ambiguous. |
| `(X; Y; Z)` | Equal shares. No entry in such a group may have a fraction or `reste`. |
| `{US X; NP Y}` | The usufruct to X, and the bare ownership (*nue-propriété*) to Y. Outside braces, a share is of both. Neither X nor Y can hold another split. |
| `# …` | A comment, to the end of the line. |

Every group has to give out exactly what it received. For the file above, the report begins:

    Holder         Usufruct  Bare ownership
    Odile Varenne  9/10      1/2
    Marc Varenne   1/10      7/30
    Léa Varenne    0         2/15
    Hugo Sorel     0         1/15
    Inès Sorel     0         1/15

The arithmetic follows, as in Marc's bare ownership:

    Marc Varenne
      line 3: 1/10
      line 6: 2/5 (remainder) × 1/3 (equal) = 2/15
      sum: 1/10 + 2/15 = 7/30

## What's proved, checked and tested

**Proved,** for any file once it has been parsed:
- Each person's share of each right is exactly what the shorthand gives them, summed over all the
  branches that name them. Neither right is ever counted as the other.
- The shares of each right total exactly one.
- The file is refused exactly when some group has two remainders, mixes equal shares with others, or
  doesn't add up to one. The refusal has one "ambiguous" reason for each group with two or more
  remainders, whatever is wrong with that group or any other.
- The products and sums that are kept for the report are exact.
- Comparing two lists of shares finds no difference exactly when they have the same people, once
  each, with the same fractions.
- The only way that the command writes a file is a library call that refuses a name that's taken.

**Checked on every run:** reducing a fraction is checked not to change its value.

**Only tested:** parsing, deciding which spellings are one person, that fractions are in lowest
terms, turning shares and refusals into text and exit codes, the line numbers, fetching the lists
that are compared, combining the two verdicts, and all of the Python. Generated files are tried
against a model and against the old reader, and damaged files against the old reader.
