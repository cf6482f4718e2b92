# Reviews

## 2027-01-08, at f6aa8de

One bug was found. All of this was tried on the built program:
- 1,500 generated files with splits, `PP`, `à`, prices and ages at the edge of each rate, against a
  model written for this review. Every share, part, amount and printed equation was right.
- About 100 odd files, prices and ages, and 2,842 letters beside their capital and small forms.
- Rewriting onto the input, links and folders, a full or closed output, files cut short, the report
  piped back in, and stray Python files and settings. No file was overwritten.
- 100,000 entries in six shapes, 999 levels of brackets, 2,000 unlike denominators and one of 100,000
  digits, all with a price. The slowest took 13 s, and none used 300 MB.

### Bug: a name with ı is two people when it's also written in capitals
Run this with `--price 1000`:

    1/4 Ayşe Yıldız;
    1/4 Marc;
    reste Ayşe YILDIZ

**The right answer** is one Ayşe Yıldız, with 3/4 of each right and 750.00. YILDIZ is the Turkish
surname Yıldız in capitals, as deeds often write surnames. README.md makes spellings one person if
they differ only in case, as Weiß and Weiss are "since both are WEISS in capitals". SPEC.md gives a
person named in several branches their exact sum.

**The program** lists Ayşe Yıldız with 1/4 and 250.00, and Ayşe YILDIZ with 1/2 and 500.00. It gives
no warning, both comparisons say "same shares", and it exits with 0.

`Işık; IŞIK` is two holders too. For `{US Ayşe Yıldız; NP Marc}`, `--age "Ayşe YILDIZ=74"` with a price
exits with 2, saying that she isn't in the file. Of the 2,842 letters, only ı (U+0131) split a person.

### Known gaps, for the owner to decide
README.md or NOTES.md allows each of these, but they could hurt. All but the last exit with 0 and give
no warning.
- **A word that's nearly a keyword joins the name.** `U.S. Odile; N.P. Marc` and
  `Usufruit Odile; Nue-propriété Marc` give each half in full ownership. `Solde Odile; Solde Marc` and
  `Restes Odile; Restes Marc` give each half, and aren't ambiguous. `RESTE A ODILE`, `reste pour Odile`
  and `P.P. Odile` each make a second holder beside Odile.
- **Two people on one line can become one.** `Odile; Marc et Léa` gives Odile 1/2 and not 1/3. A
  missing semicolon does the same, as in `(Marc   Léa; Hugo)`.
- **Some spellings of one person don't look alike.** Łukasz and LUKASZ are two holders, and so are
  Đặng and DANG, Søren and SOREN, Roux Léa and Léa Roux, and Odile and Mme Odile.
- **Initials can be read as `PP`.** `PP. Martin; Martin` gives everything to one Martin.
- **The last of two prices counts.** `--price 1000 --price 2000` divides 2000.00, though two ages for
  one person are an error.
- **Every usufruct is valued as one for life.** `{US Odile; NP Marc} # 10 ans` pays her 60% at age 45.
- **A private file's rewrite isn't private.** A file of mode 600 was rewritten as one of 644. The owner
  has accepted this before.
- **An unclosed bracket hides a second remainder.** `reste {US A; NP B; reste C` is refused for its
  syntax alone, and isn't called ambiguous until that's mended.

## 2027-01-08, at 180db78

One new bug was found. The code hasn't changed since the review above, so its bug and gaps still
stand. This one looked elsewhere, on the built program:
- About 110 odd files, prices and ages: fractions as French deeds write them, typing slips, a word
  processor's marks, other encodings, and second remainders in files that don't parse.
- 12,000 small files with a token added or changed, and spaces dropped. The readers never disagreed.
- Options in any order, odd file names, input from pipes and links, and a release that was moved or
  reached through a link. All worked.
- Eight runs saving under one name at once, and runs during which the input was replaced, the command
  was stopped or the real Python was killed. No file was overwritten or left half written.
- 20 more large files, most with 100,000 holders and unequal shares. One took 112 s (see the gaps),
  and the rest took 26 s at most.

### Bug: the ending of a fraction such as 1/8ème becomes part of the name
Run this with `--price 1000`:

    1/8ème Odile; 3/8 Marc; reste Odile

**The right answer** is one Odile, with 5/8 of each right and 625.00, or else a syntax error. `1/8ème`
is an everyday French way to write an eighth, and SPEC.md gives a person named in several branches
their exact sum. README.md makes "any other word beside a name" part of it, but this ending is joined
to the fraction and isn't written as a word, and NOTES.md says that a word has no digits.

**The program** pays 125.00 to somebody called "ème Odile", and 500.00 to Odile. It gives no warning,
both comparisons say "same shares", and it exits with 0.

`1/8e Odile`, `1/8ᵉ Odile`, `1/8ème à Odile` and `250/1000èmes Odile` each make a second holder too.
A letter typed for a digit changes the share itself: `1/1O Odile; reste Marc`, with the letter O for
the zero of 1/10, pays 1000.00 to "O Odile" and 0.00 to Marc. That file should be refused.

### More gaps, for the owner to decide
These aren't counted as bugs. The first three exit with 0 and give no warning, as README.md allows.
- **Fractions in words become equal shares.** `un tiers Odile; deux tiers Marc` gives each half, and
  `moitié Odile; quart Marc; quart Léa` gives each a third.
- **A right that's joined to the end of a name is lost.** `Odile-US; Marc-NP` gives each half of both.
- **Two holders can look the same on the page.** Đuric (U+0110) and Ðuric (U+00D0) are two, and so
  are Marc with a Latin a and with a Cyrillic one, and d'Arc and dʻArc (U+02BB).
- **Two remainders directly inside braces aren't called ambiguous.** `{US A; NP reste B; reste C}` is
  refused for its syntax alone.
- **100,000 holders can take minutes.** A past ticket asked for seconds. The 2.9 MB file that this
  Python prints took 112 s and 2 GB, where the old reader alone takes 7 s. Its report is 909 MB, of
  which 870 MB is spaces. It gives one person 9,999 unlike fractions, which a real file hardly would.

      print(";\n".join(f"(1/{2 + i % 9999} Odile; reste " +
        "".join(chr(97 + int(d)) for d in str(i)) + ")" for i in range(99999)))

- **Killing the helper process that starts Python loses the report.** After a `kill -9` of it, the
  command prints no shares and exits with 101, which README.md doesn't list. If Python itself is
  killed, the shares are still printed, as promised.
