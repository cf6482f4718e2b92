#!/usr/bin/env python3
"""Tests the old Python code by itself."""
import pathlib
import sys
import unicodedata
import unittest

sys.dont_write_bytecode = True
sys.path.insert(0, str(pathlib.Path(__file__).resolve().parent.parent / "legacy"))

from old_reader import Refused, parse, shares
from old_writer import write

# All that Unicode has given a meaning.
CHARACTERS = [c for c in map(chr, range(0x110000)) if unicodedata.category(c) not in ("Cn", "Co", "Cs")]


def read(text):
    return [f"{name} {usufruct} {bare}" for name, usufruct, bare in shares(parse(text))]


class Reader(unittest.TestCase):
    def test_fractions_of_fractions(self):
        self.assertEqual(read("1/4 (1/3 A; reste B); reste (C; D)"), ["A 1/12 1/12", "B 1/6 1/6", "C 3/8 3/8", "D 3/8 3/8"])

    def test_rights_are_kept_apart(self):
        self.assertEqual(read("1/2 A; reste {US A; NP (B; C)}"), ["A 1 1/2", "B 0 1/4", "C 0 1/4"])

    def test_one_person_in_several_spellings(self):
        self.assertEqual(read("Léa d’Arc; LE\u0301A  D'ARC; Léah d'Arc"), ["Léa d’Arc 2/3 2/3", "Léah d'Arc 1/3 1/3"])

    def test_any_name_is_the_same_person_in_capitals(self):
        letters = [c for c in CHARACTERS if c.isalpha() and c.upper() != c.lower()]
        names = [f"Jo {c}{accent}" for c in letters for accent in ["", "\u0301", "\u0307", "\u0327"]]
        apart = [name for name in names if len(read(f"{name}; {unicodedata.normalize('NFD', name).upper()}")) > 1]
        self.assertEqual(apart, [])

    def test_names_that_look_alike_are_refused(self):
        with self.assertRaisesRegex(Refused, "one person: Léa d’Arc, Lea d'Arc$"):
            read("Léa d’Arc; LE\u0301A  D'ARC; Lea d'Arc")

    def test_marks_end_a_keyword_only_at_the_start_of_a_word(self):
        self.assertEqual(read("Reste.-. {US. A; NP.B}"), ["A 1 0", "B 0 1"])
        for name in ["Restem.", "Usa-Lee", "N.P. Martin", "Jean-Reste", "J.Us.", "Np'o.", "U\u017f. A"]:
            with self.subTest(name):
                self.assertEqual(read(name), [f"{name} 1 1"])

    def test_a_name_may_have_the_preposition_but_not_begin_with_it(self):
        for name in ["Thomas à Kempis à", "A Odile", "a", "á Odile", "À. Roux", "àOdile"]:
            with self.subTest(name):
                self.assertEqual(read(f"à {name}; {name}"), [f"{name} 1 1"])
        for text in ["à", "à à A", "à\nÀ (A)", "à 1/1 A", "à reste A", "A; à", "{à US A; NP B}"]:
            with self.subTest(text), self.assertRaises(Refused):
                read(text)

    def test_pp_is_a_keyword_before_a_person_or_a_group(self):
        self.assertEqual(read("1/2 PP A; reste pp.\nà (PP-A; B)"), ["A 3/4 3/4", "B 1/4 1/4"])
        for name in ["P.P. Martin", "Jean-PP", "J.PP.", "PPA", "Ppà", "Pp'o", "P P"]:
            with self.subTest(name):
                self.assertEqual(read(f"PP {name}; {name}"), [f"{name} 1 1"])
        for text in ["PP", "PP 1/1 A", "PP reste A", "A PP", "A pp. B", "à PP A", "PP PP A"]:
            with self.subTest(text), self.assertRaises(Refused):
                read(text)

    def test_pp_and_splits_are_kept_apart(self):
        self.assertEqual(read("PP (A); {US A; NP B}; PP B"), ["A 2/3 1/3", "B 1/3 2/3"])
        for text in ["{US PP A; NP B}", "{US A; NP (B; (PP C))}", "PP {US A; NP B}", "PP (A; ({US B; NP C}))"]:
            with self.subTest(text), self.assertRaisesRegex(Refused, "marked PP"):
                read(text)

    def test_no_character_that_touches_a_fraction_is_part_of_a_name(self):
        def is_read(c):
            try:
                parse(f"1/2{c}Odile")
            except Refused:
                return False
            return True

        self.assertEqual("".join(filter(is_read, CHARACTERS)), "\t\n\r \u00a0\u202f")

    def test_comments_and_line_ends(self):
        self.assertEqual(read("\ufeff# reste\r\nA\u00a0; # C;\rB"), ["A 1/2 1/2", "B 1/2 1/2"])

    def test_two_remainders_are_ambiguous(self):
        for text in ["reste A; reste B", "1/1 A; reste B; Reste B", "reste- A; reste à A.", "{US A; NP (B; reste C; reste D)}"]:
            with self.subTest(text), self.assertRaisesRegex(Refused, "ambiguous"):
                read(text)

    def test_other_refusals(self):
        unbalanced = ["1/2 A", "3/2 A; reste B", "1/2 (3/2 A); 1/2 (1/2 B)", "1/2 A; B"]
        malformed = ["", "A;", "A\nB", "(A", "1/0 A", "reste A reste B", "A, B", "{US A}", "{US {US A; NP B}; NP C}"]
        for text in unbalanced + malformed:
            with self.subTest(text), self.assertRaises(Refused):
                read(text)


class Writer(unittest.TestCase):
    SOURCE = "2/4 A  B; RESTE {us A B; np (1/3 C; reste (D;E))} # A comment."

    def test_layout(self):
        lines = ["1/2 A B;", "reste {", "  US A B;", "  NP (", "    1/3 C;", "    reste (D; E)", "  )", "}", ""]
        self.assertEqual(write(parse(self.SOURCE)), "\n".join(lines))

    def test_what_is_written_reads_back(self):
        for text in [self.SOURCE, "A", "((A))", "1/1 A; 0/1 B", "reste A; reste B"]:
            with self.subTest(text):
                self.assertEqual(parse(write(parse(text))), parse(text))


unittest.main()
