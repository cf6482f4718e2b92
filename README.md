# Property share notation reader

A French notary's files record who holds a property in a private shorthand of nested fractions, equal
groups and remainders. This command reads such a file, and prints each holder's exact shares with the
arithmetic. It can also divide a sale price among the holders.

Ownership consists of two rights, which different people may hold. The *usufruct* is the right to use
the property and take its income, as a widow may for the rest of her life. *Bare ownership*
(*nue-propriété*) is what remains without that right, as her children may hold it meanwhile. Both
together are *full ownership* (*pleine propriété*). Each holder has a share of each right, and each
right has to total exactly one, or the file is refused.

The command replaces an older reader in Python, which is in legacy/ with its writer. It checks the
shares twice: against the old reader's, and against the command's own reading of the file as the
old writer rewrites it.

## Building and running it

You need Stet, Python 3.11 or later and a C compiler. Run this in the project's folder, and ship all
of out/ if you install the command elsewhere.

    stet release -o out/shares

In the example, Odile owns half of a house and Marc a tenth. Odile has the usufruct of the rest, and
its bare ownership goes in thirds to Marc, to Léa, and to Hugo and Inès together.

    $ cat examples/varenne.txt
    # The Varennes' house, after Henri's death. Everyone here is invented.
    1/2 Odile Varenne;
    1/10 Marc Varenne;
    reste {
      US Odile Varenne;
      NP (Marc Varenne; Léa Varenne; (Hugo Sorel; Inès Sorel))
    }

Give the command that file, and it prints the shares, how it got them, and the two comparisons.

    $ out/shares examples/varenne.txt
    Holder         Usufruct  Bare ownership
    Odile Varenne  9/10      1/2
    Marc Varenne   1/10      7/30
    Léa Varenne    0         2/15
    Hugo Sorel     0         1/15
    Inès Sorel     0         1/15

    Remainders
      line 4: 1 - 1/2 - 1/10 = 2/5

    Usufruct
      Odile Varenne
        line 2: 1/2
        line 5: 2/5 (remainder)
        sum: 1/2 + 2/5 = 9/10
      Marc Varenne
        line 3: 1/10
      total: 9/10 + 1/10 = 1

    Bare ownership
      Odile Varenne
        line 2: 1/2
      Marc Varenne
        line 3: 1/10
        line 6: 2/5 (remainder) × 1/3 (equal) = 2/15
        sum: 1/10 + 2/15 = 7/30
      Léa Varenne
        line 6: 2/5 (remainder) × 1/3 (equal) = 2/15
      Hugo Sorel
        line 6: 2/5 (remainder) × 1/3 (equal) × 1/2 (equal) = 1/15
      Inès Sorel
        line 6: 2/5 (remainder) × 1/3 (equal) × 1/2 (equal) = 1/15
      total: 1/2 + 7/30 + 2/15 + 1/15 + 1/15 = 1

    Comparison
      old reader: same shares
      rewritten file: same shares

Add `--rewrite tidy.txt` to save the rewritten file, which happens only if everything agrees and the
name is free. That file has no comments, no marks after keywords and no `PP` or `à` before recipients,
and its fractions are in lowest terms.

Giving `--price` or `--rewrite` twice, even with the same value, is a wrong command line. The option
is named on standard error, and nothing is read, printed or saved.

| Exit code | Meaning |
|-|-|
| 0 | The file is accepted, and both comparisons agree. |
| 1 | The file is refused. The reasons go to standard error, and no shares are printed. |
| 2 | The command line is wrong, an age is missing, or a file couldn't be read or saved. |
| 3 | The shares are printed, but a comparison differs or couldn't be made. |

## The shorthand

A file is UTF-8 text. It's one *group*, with semicolons between its entries. An entry goes to a
person, to a group in parentheses or to a split in braces. Every group has to give out exactly what it
received.

| Write | For |
|-|-|
| `1/3 X` | A third of what this group received. |
| `reste X` | What this group's fractions leave over. A second one in the group is ambiguous. |
| `(X; Y; Z)` | Equal shares. No entry in such a group may have a fraction or `reste`. |
| `{US X; NP Y}` | The usufruct to X, and the bare ownership to Y. Outside braces, a share is of both. Neither X nor Y can hold another split. |
| `PP X` | Full ownership, to a person or to everybody in parentheses. It's optional, and comes after any fraction or `reste` and before any `à`, as in `reste PP à (Marc; Léa)`. |
| `à X` | The same as X, before any person, parenthesis or brace, as in `reste à Odile`. |
| `# …` | A comment, to the end of the line. |

A fraction is digits alone. Any letter directly after its last digit is a syntax error, as in
`1/8ème Odile`, `1/2à Odile` or `1/1O Odile` with the letter O for a zero. An opening parenthesis or
brace, a comment or a new line may follow directly. **After a space, the word is part of the name,** so
`1/8 ème Odile` goes to somebody called "ème Odile".

Periods and hyphens directly after `reste`, `US`, `NP` or `PP` are ignored, with or without a space
after them, so `{US. Odile; NP.Marc}` is a split. `Restem`, `N.P. Martin`, `P.P. Martin`, `Jean-Reste`
and `Jean-PP` are names.

A share can't be both marked `PP` and split. So `PP` anywhere inside braces is a syntax error, and so
are braces anywhere in what `PP` marks. For `PP (Marc; {US Odile; NP Léa})`, write
`(PP Marc; {US Odile; NP Léa})`.

`à` may be a capital, and may stand only once, since a name can't begin with it. Later in a name, as
in `Thomas à Kempis`, it's part of the name. **Any other word beside a name is part of it,** even an
unaccented `A`. So `reste pour Odile` goes to somebody called "pour Odile".

## Who is one person

Spellings are **one person**, whose shares are summed, if they differ only in case, a curly
apostrophe, how an accent is encoded, the number of spaces between words, or a space after a period,
a hyphen or an apostrophe. Weiß and Weiss are one person, since both are WEISS in capitals, and so
are Yıldız, Yildiz and YILDIZ. Namesakes need different names.

Two other names **look alike** if they'd be one person with all accents, cedillas, spaces, periods,
hyphens and apostrophes dropped, and œ and æ read as oe and ae. Lebœuf and LEBOEUF look alike, and so
do Jean-Luc and Jean Luc, and Işık and ISIK. İ is an I with an accent, so İpek and IPEK look alike
too. The file can't settle whether they're one person, so it's refused:

    shares: refused: line 1: these names may be one person: Léa Roux (line 1), LEA ROUX (line 3)

Spell them the same if they're one person, and add a first name or another word if they're two.

**Any other difference makes two people,** with no warning. René and Renée are two, and so are Odile
and Mme Odile.

## Dividing a sale price

`--price` adds two sections to the report, just before the comparisons, which still cover the shares
alone. A usufruct's value depends on its holder's age, which you give with `--age`. Here `sed` leaves
out the first part of the report.

    $ cat examples/deed.txt
    1/3 Odile; reste {US Odile; NP (Marc; Léa)}
    $ out/shares examples/deed.txt --price 1000 --age "Odile=74" | sed -n '/^Price/,$p'
    Price: 1000.00
    Holder  Full ownership  Usufruct only  Bare only  Part  Euros
    Odile   1/3             2/3            0          8/15  533.34
    Marc    0               0              1/3        7/30  233.33
    Léa     0               0              1/3        7/30  233.33
    Rounded up: Odile

    Valuation
      split on line 1
        Odile: 2/3 × 30% (age 74) = 1/5
        left: 2/3 - 1/5 = 7/15
        Marc: 1/2 × 7/15 = 7/30
        Léa: 1/2 × 7/15 = 7/30
      sum for Odile: 1/3 + 1/5 = 8/15

    Comparison
      old reader: same shares
      rewritten file: same shares

The price is in euros: any number of digits, and then perhaps a period or a comma and exactly two
more, as in `325000,50`. `--age` may be repeated. It takes any spelling that counts as that person,
and their completed years, from 0 to 130.

**Full ownership** is what a person receives outside braces. Somebody on both sides of one split also
holds the smaller of their two shares there in full ownership. Everything else in a split is
*usufruct only* or *bare only*. Shares in different splits never merge into full ownership.

Full ownership is worth its share, and each split is valued by itself. Usufruct only is worth its
share times the rate for its holder's age. What those usufructs leave goes to that split's bare-only
holders, in proportion to their bare-only shares. A person's *part* is the exact sum of their values.

| Age | 0–20 | 21–30 | 31–40 | 41–50 | 51–60 | 61–70 | 71–80 | 81–90 | 91–130 |
|-|-|-|-|-|-|-|-|-|-|
| Rate | 90% | 80% | 70% | 60% | 50% | 40% | 30% | 20% | 10% |

**This is the tax scale for life usufructs (CGI article 669). It isn't for fixed-term or successive
ones,** and the shorthand can't tell those apart.

Each person's part of the price is rounded down to the cent. The leftover cents go one each to those
who lost most, with ties to the earlier in the table.

An age is needed for everybody whose usufruct only is above 0, and other holders' ages change nothing.
The command exits with 2, printing no report and saving nothing, for a malformed price or age, `--age`
without `--price`, two ages for one person, an age for somebody who isn't in the file, or a missing
age. A refused file exits with 1, whoever has an age.

## What's proved and what's only tested

The proofs begin once a file has been parsed, and end at what the command prints, saves and exits
with. They're about runs that finish, and take Stet's own libraries on trust. `stet prove --thorough`
checks them, and `stet test --thorough --scripts` runs the tests.

**Reading the file** is only tested, and every proof below relies on it. That covers parsing, with all
the rules for `à`, `PP`, marks and joined letters. It also covers telling which spellings are one
person or look alike, and giving each holder's row its name and place.

**The shares**
- It's proved that each person's share of each right is exactly what the shorthand gives them over
  all their branches, that each right totals one, and that the first table shows those shares under
  the right headings. Working them out can't crash, unless the stack runs out or the next check fails.
- It's checked on every run that reducing a fraction doesn't change its value.
- The printed arithmetic, the layout and the line numbers are only tested. So are lowest terms, and
  with them that equal shares are never reported as different.

**Refusals**
- It's proved that a readable file is refused exactly when it doesn't parse, two names look alike, or
  a group has two remainders, mixes equal shares with others or doesn't add up to one. The command
  then prints no shares and exits with 1, so no report has two holders who look alike. If the file
  parses, two remainders in a group are called "ambiguous", whatever else is wrong.
- Finding two remainders despite a syntax error is only tested, as is the rest of a refusal's wording.

**Comparing and saving**
- It's proved that a comparison says "same shares" only if its reading has the same people with the
  same shares, which can't catch a mistake that both readers make. Only if both say so is the exit
  code 0 or the rewritten file saved. A run with `--rewrite` that exits with 0 has saved the compared
  text under that name. The command only writes by a library call that refuses a name that's taken.
- All of the Python is only tested, including src/old.py, which hands over the old reader's shares.
  So are the wording of a difference, and that a crash leaves the whole rewritten file or none.
- It's only tested that the shares are still printed if Python crashes. If the helper process that
  starts Python is killed, no shares are printed, and the exit code is 101.

**The price**
- It's proved that the parts total one, that the euros add up to the price, and that each amount is
  less than a cent from its part. Full ownership plus usufruct only is the first table's usufruct, and
  likewise for bare ownership. The price's table shows those figures under the right headings, in the
  first table's order and spelling. There are no such sections without `--price`, and a run that
  stops for an age that's missing, repeated or a stranger's prints no report and saves nothing.
- It's checked on every run that nobody's full ownership is more than either of their shares, and that
  a split's usufructs are worth no more than their shares.
- That each person has the right part is only tested: what counts as full ownership, the rates, the
  values and who gets the leftover cents. So are reading a price and the ages, finding the mistakes in
  them, and refusing a second `--price` or `--rewrite`.

**Time and memory** are only tested, on files of up to 100,000 holders or 999 levels of brackets.

The tests of the whole command are in src/command/, with a file for each subject. Generated files are
compared with the old code, and with exact models of the shares (src/plans.tests), the refusals
(src/drafts.tests) and the price (src/sales.tests). The scripts in test/ run the built program.
