# Reviews

## 2027-01-08, at f6aa8de

One bug was found. All of this was tried on the built program:
- 1,500 generated files with splits, `PP`, `à`, prices and ages at the edge of each rate, against a
  model written for this review. Every share, part, amount and printed equation was right.
- About 100 odd files, prices and ages, and 2,842 letters beside their capital and small forms.
- Rewriting onto the input, links and folders, a full or closed output, files cut short, the report
  piped back in, and stray Python files and settings. No file was overwritten.
- 100,000 entries in six shapes, 999 levels of brackets, 2,000 unlike denominators and one of 100,000
  digits, all with a price. The slowest took 13 s, and none used 300 MB.

### Bug: a name with ı is two people when it's also written in capitals
Run this with `--price 1000`:

    1/4 Ayşe Yıldız;
    1/4 Marc;
    reste Ayşe YILDIZ

**The right answer** is one Ayşe Yıldız, with 3/4 of each right and 750.00. YILDIZ is the Turkish
surname Yıldız in capitals, as deeds often write surnames. README.md makes spellings one person if
they differ only in case, as Weiß and Weiss are "since both are WEISS in capitals". SPEC.md gives a
person named in several branches their exact sum.

**The program** lists Ayşe Yıldız with 1/4 and 250.00, and Ayşe YILDIZ with 1/2 and 500.00. It gives
no warning, both comparisons say "same shares", and it exits with 0.

`Işık; IŞIK` is two holders too. For `{US Ayşe Yıldız; NP Marc}`, `--age "Ayşe YILDIZ=74"` with a price
exits with 2, saying that she isn't in the file. Of the 2,842 letters, only ı (U+0131) split a person.

### Known gaps, for the owner to decide
README.md or NOTES.md allows each of these, but they could hurt. All but the last exit with 0 and give
no warning.
- **A word that's nearly a keyword joins the name.** `U.S. Odile; N.P. Marc` and
  `Usufruit Odile; Nue-propriété Marc` give each half in full ownership. `Solde Odile; Solde Marc` and
  `Restes Odile; Restes Marc` give each half, and aren't ambiguous. `RESTE A ODILE`, `reste pour Odile`
  and `P.P. Odile` each make a second holder beside Odile.
- **Two people on one line can become one.** `Odile; Marc et Léa` gives Odile 1/2 and not 1/3. A
  missing semicolon does the same, as in `(Marc   Léa; Hugo)`.
- **Some spellings of one person don't look alike.** Łukasz and LUKASZ are two holders, and so are
  Đặng and DANG, Søren and SOREN, Roux Léa and Léa Roux, and Odile and Mme Odile.
- **Initials can be read as `PP`.** `PP. Martin; Martin` gives everything to one Martin.
- **The last of two prices counts.** `--price 1000 --price 2000` divides 2000.00, though two ages for
  one person are an error.
- **Every usufruct is valued as one for life.** `{US Odile; NP Marc} # 10 ans` pays her 60% at age 45.
- **A private file's rewrite isn't private.** A file of mode 600 was rewritten as one of 644. The owner
  has accepted this before.
- **An unclosed bracket hides a second remainder.** `reste {US A; NP B; reste C` is refused for its
  syntax alone, and isn't called ambiguous until that's mended.
