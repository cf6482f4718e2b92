# Property share notation reader

Reads a French notary's ownership shorthand, and prints each holder's share of the usufruct and of
the bare ownership, with the arithmetic. It checks those shares against the older Python reader in
legacy/, and against its own reading of the file as the older Python writer rewrites it. It
can also divide a sale price among the holders.

Build it with Python 3.11 or later and a C compiler installed, and ship all of out/.

    stet release -o out/shares
    out/shares examples/varenne.txt
    out/shares examples/varenne.txt --rewrite tidy.txt
    out/shares examples/varenne.txt --price 325000,50 --age "Odile Varenne=74"

`--rewrite` saves the rewritten file, if everything agrees and the name is free. It has no comments,
no marks after keywords and no `PP` or `à` before recipients, and its fractions are in lowest terms.

Giving `--price` or `--rewrite` twice, even with the same value, is a wrong command line. The option
is named on standard error, and nothing is read, printed or saved.

| Exit code | Meaning |
|-|-|
| 0 | The file is accepted, and both comparisons agree. |
| 1 | The file is refused. The reasons go to standard error, and no shares are printed. |
| 2 | The command line is wrong, an age is missing, or a file couldn't be read or saved. |
| 3 | The shares are printed, but a comparison differs or couldn't be made. |

## The shorthand

    # The Varennes' house, after Henri's death. Everyone here is invented.
    1/2 Odile Varenne;
    1/10 Marc Varenne;
    reste {
      US Odile Varenne;
      NP (Marc Varenne; Léa Varenne; (Hugo Sorel; Inès Sorel))
    }

A file is UTF-8 text. It's one *group*, with semicolons between its entries. An entry goes to a
person, to a group in parentheses or to a split in braces.

| Write | For |
|-|-|
| `1/3 X` | A third of what this group received. |
| `reste X` | What this group's fractions leave over. A second one in the group is ambiguous. |
| `(X; Y; Z)` | Equal shares. No entry in such a group may have a fraction or `reste`. |
| `{US X; NP Y}` | The usufruct to X, and the bare ownership (*nue-propriété*) to Y. Outside braces, a share is of both. Neither X nor Y can hold another split. |
| `PP X` | Full ownership (*pleine propriété*), which is both rights, to a person or to everybody in parentheses. It's optional, and comes after any fraction or `reste` and before any `à`, as in `reste PP à (Marc; Léa)`. |
| `à X` | The same as X, before any person, parenthesis or brace, as in `reste à Odile`. |
| `# …` | A comment, to the end of the line. |

A fraction is digits alone. Any letter directly after its last digit is a syntax error, as in
`1/8ème Odile`, `1/2à Odile` or `1/1O Odile` with the letter O for a zero. An opening parenthesis or
brace, a comment or a new line may follow directly. **After a space, the word is part of the name,** so
`1/8 ème Odile` goes to somebody called "ème Odile".

Periods and hyphens directly after `reste`, `US`, `NP` or `PP` are ignored, with or without a space
after them, so `{US. Odile; NP.Marc}` is a split. `Restem`, `N.P. Martin`, `P.P. Martin`, `Jean-Reste`
and `Jean-PP` are names.

A share can't be both marked `PP` and split. So `PP` anywhere inside braces is a syntax error, and so
are braces anywhere in what `PP` marks. For `PP (Marc; {US Odile; NP Léa})`, write
`(PP Marc; {US Odile; NP Léa})`.

`à` may be a capital, and may stand only once, since a name can't begin with it. Later in a name, as
in `Thomas à Kempis`, it's part of the name. **Any other word beside a name is part of it,** even an
unaccented `A`. So `reste pour Odile` goes to somebody called "pour Odile".

Every group has to give out exactly what it received. For the file above, the report begins:

    Holder         Usufruct  Bare ownership
    Odile Varenne  9/10      1/2
    Marc Varenne   1/10      7/30
    Léa Varenne    0         2/15
    Hugo Sorel     0         1/15
    Inès Sorel     0         1/15

The arithmetic follows, as in Marc's bare ownership:

    Marc Varenne
      line 3: 1/10
      line 6: 2/5 (remainder) × 1/3 (equal) = 2/15
      sum: 1/10 + 2/15 = 7/30

## Who is one person

Spellings are **one person**, whose shares are summed, if they differ only in case, a curly
apostrophe, how an accent is encoded, the number of spaces between words, or a space after a period,
a hyphen or an apostrophe. Weiß and Weiss are one person, since both are WEISS in capitals, and so
are Yıldız, Yildiz and YILDIZ. Namesakes need different names.

Two other names **look alike** if they'd be one person with all accents, cedillas, spaces, periods,
hyphens and apostrophes dropped, and œ and æ read as oe and ae. Lebœuf and LEBOEUF look alike, and so
do Jean-Luc and Jean Luc, and Işık and ISIK. İ is an I with an accent, so İpek and IPEK look alike
too. The file can't settle whether they're one person, so it's refused:

    shares: refused: line 1: these names may be one person: Léa Roux (line 1), LEA ROUX (line 3)

Spell them the same if they're one person, and add a first name or another word if they're two.

**Any other difference makes two people,** with no warning. René and Renée are two, and so are Odile
and Mme Odile.

## Dividing a sale price

    shares deed.txt --price 1000 --age "Odile=74"

The price is in euros: any number of digits, and then perhaps a period or a comma and exactly two
more. `--age` may be repeated. It takes any spelling that counts as that person, and their completed
years, from 0 to 130.

**Full ownership** is what a person receives outside braces. Somebody on both sides of one split also
holds the smaller of their two shares there in full ownership. Everything else in a split is
*usufruct only* or *bare only*. Shares in different splits never merge into full ownership.

Full ownership is worth its share, and each split is valued by itself. Usufruct only is worth its
share times the rate for its holder's age. What those usufructs leave goes to that split's bare-only
holders, in proportion to their bare-only shares. A person's *part* is the exact sum of their values.

| Age | 0–20 | 21–30 | 31–40 | 41–50 | 51–60 | 61–70 | 71–80 | 81–90 | 91–130 |
|-|-|-|-|-|-|-|-|-|-|
| Rate | 90% | 80% | 70% | 60% | 50% | 40% | 30% | 20% | 10% |

**This is the tax scale for life usufructs (CGI article 669). It isn't for fixed-term or successive
ones,** and the shorthand can't tell those apart.

Each person's part of the price is rounded down to the cent. The leftover cents go one each to those
who lost most, with ties to the earlier in the table. For `1/3 Odile; reste {US Odile; NP (Marc; Léa)}`,
these sections come just before the comparisons, which still cover the shares alone:

    Price: 1000.00
    Holder  Full ownership  Usufruct only  Bare only  Part  Euros
    Odile   1/3             2/3            0          8/15  533.34
    Marc    0               0              1/3        7/30  233.33
    Léa     0               0              1/3        7/30  233.33
    Rounded up: Odile

    Valuation
      split on line 1
        Odile: 2/3 × 30% (age 74) = 1/5
        left: 2/3 - 1/5 = 7/15
        Marc: 1/2 × 7/15 = 7/30
        Léa: 1/2 × 7/15 = 7/30
      sum for Odile: 1/3 + 1/5 = 8/15

An age is needed for everybody whose usufruct only is above 0, and other holders' ages change nothing.
The command exits with 2, printing no report and saving nothing, for a malformed price or age, `--age`
without `--price`, two ages for one person, an age for somebody who isn't in the file, or a missing
age. A refused file exits with 1, whoever has an age.

## What's proved, checked and tested

**Proved.** The proofs begin once the file's text has been parsed into groups, fractions and names,
and end at what the command prints, saves and exits with. Every rule below relies on three jobs that
are only tested: parsing, telling which spellings are one person or look alike, and putting the right
name on each holder's row.

The shares:
- Each person's share of each right is exactly what the shorthand gives them, summed over all the
  branches that name them. Neither right is ever counted as the other.
- The shares of each right total exactly one. This follows from every group adding up, and doesn't
  rest on a check of the answer.
- The report begins with a table of those shares, under the right headings. The arithmetic that's
  printed below it is only tested.

Refusals:
- A file that can be read is refused exactly when it can't be parsed, two of its names look alike,
  or some group has two remainders, mixes equal shares with others, or doesn't add up to one. The
  command then prints no shares, and exits with 1.
- No report has two holders who look alike.
- If a file parses and any group has two or more remainders, standard error says "ambiguous",
  whatever else is wrong with the file.

Comparing and saving:
- Each comparison says "same shares" only if its reading has the same people, each with the same
  share of each right. That can't catch a mistake that both readers make.
- The exit code is 0, and the rewritten file is saved, only if both comparisons say "same shares".
- A run with `--rewrite` that exits with 0 has saved the text that was compared, under that name.
- The only way that the command writes a file is a library call that refuses a name that's taken.

With a price:
- The parts total exactly one, and the euros add up to exactly the price. Each amount is less than a
  cent from its holder's part of the price. That each person has the right part is only tested.
- A holder's full ownership plus usufruct only is their usufruct in the first table, and likewise for
  bare ownership. How much of it is full ownership is only tested.
- The price's table has those shares, parts and euros, under the right headings and in the first
  table's order and spelling.
- A run that stops because an age is missing, repeated or for somebody who isn't in the file prints
  no report and saves nothing. Finding those mistakes is only tested.
- Without `--price`, the price's two sections are left out.

The proofs are about runs that finish, and take Stet's own libraries on trust. Working out a parsed
file's shares is also proved not to crash, unless the stack runs out or the first check below fails.

**Checked on every run:** reducing a fraction doesn't change its value. With a price, nobody's full
ownership is more than either of their shares, and a split's usufructs are worth no more than their
shares.

**Only tested:**
- Parsing, including the marks after keywords, and that `à` changes nobody's share.
- That a letter joined to a fraction refuses the file, and so is never part of a name.
- That a share marked `PP` is only ever full ownership, that `PP` never makes a second holder, and
  that it's refused where it meets a split.
- Which spellings are one person or look alike, including a name and its capitals, which names a
  refusal lists, and the name and place of each holder in the report.
- Reading a price and an age, whose age it is, and which ages are wrong or missing.
- That a second `--price` or `--rewrite` is refused.
- What counts as full ownership, the rates, each person's values, and who gets the leftover cents.
- Finding two remainders in a file that also has a syntax error.
- That fractions are in lowest terms, and so that equal shares are never reported as different.
- Lining up the table, the text of the equations, the line numbers, and the rest of the wording of
  a refusal or a difference.
- That a crash leaves the whole rewritten file or none.
- That the shares are still printed if Python crashes, and how much memory they take.
- All of the Python, including src/old.py, which hands over the old reader's shares.

Generated valid files are tried against an exact model (src/plans.tests) and against the old code,
and each equation in their reports is worked out again. Generated faulty files are tried against a
model of the refusal (src/drafts.tests), and damaged files against the old reader. The whole command
is also run on old code that swaps the two rights, or gets a share slightly wrong. Both readers are
tried on generated ways of typing a name (src/notation.tests), on generated files with and without
`à`, `PP` and marks after keywords (src/wording.tests), on all of Unicode's line breaks and invisible
characters, on every character directly after a fraction, and on every letter beside its capital.
Both of a price's sections are compared with a model's, for generated files, prices and ages
(src/sales.tests). The built program is run on files of 100,000 holders, with and without a price
(test/large_files.sh, test/large_prices.sh), and against a time limit on sums of thousands of unlike fractions
(test/long_sums.sh).
