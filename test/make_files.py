"""Writes the large files that the scripts here run the program on.

`python3 make_files.py NAME...` saves each of those functions' text in the current folder, under its
name. This file has no #! line, since it isn't a test itself.
"""
import sys


def names(count):
    """Different names, which are the numbers from 0 with the letters a to j for their digits."""
    return ["".join(chr(ord("a") + int(digit)) for digit in str(n)) for n in range(count)]


def group(entries):
    return ";\n".join(entries)


# Files that are accepted

def everybody_twice():
    return group(names(25_000) * 2)


def most_holders():
    return group(f"à Léa {name}" for name in names(100_000))


def most_holders_with_pp():
    return group(f"PP à Léa {name}" for name in names(100_000))


def unlike_fractions():
    return group([f"1/{10**6 + n} {name}" for n, name in enumerate(names(500))] + ["reste Z"])


def deepest():
    return "A; (" * 999 + "A; B" + ")" * 999


def deepest_with_pp():
    return "PP A; PP (" * 999 + "PP A; PP B" + ")" * 999


def widest_split():
    people = names(100_000)
    return f"{{US ({';'.join(people[:5_000])}); NP ({';'.join(reversed(people[5_000:]))})}}"


def widest_split_ages():
    return " ".join(f"--age={name}={n % 131}" for n, name in enumerate(names(5_000)))


def most_splits():
    return group(f"{{US Odile; NP {name}}}" for name in names(100_000))


# Files that are refused

def many_alike_pairs():
    return group(f"Léa {name}; LEA {name}" for name in names(50_000))


def all_alike():
    return group("".join(f"x{'.' * int(digit)}" for digit in f"{n:05}") for n in range(100_000))


def deeply_ambiguous():
    return "{US A; NP " + "(A; " * 997 + "(reste A; reste B)" + ")" * 997 + "}"


def too_deep():
    return "(" * 1000 + "A" + ")" * 1000


# Files whose running totals have thousands of digits

def most_unlike_branches():
    """100,000 holders, of whom Odile has 99,999 branches with 9,999 different denominators."""
    return group(f"(1/{2 + n % 9999} Odile; reste {name})" for n, name in enumerate(names(99_999)))


def long_sum():
    """10,000 fractions that add up to one, though the first half's sum has some 10,000 digits."""
    bottoms = range(100_000, 105_000)
    return [f"1/{5000 * n}" for n in bottoms] + [f"{n - 1}/{5000 * n}" for n in bottoms]


def sum_of_branches():
    return group(f"{fraction} Odile" for fraction in long_sum())


def sum_of_holders():
    return group(f"{fraction} {name}" for fraction, name in zip(long_sum(), names(10_000)))


def sum_of_splits():
    return group(f"{fraction} {{US Odile; NP Marc}}" for fraction in long_sum())


def sum_of_usufructs():
    return f"{{US ({sum_of_holders()}); NP Marc}}"


def sum_of_usufructs_ages():
    return " ".join(f"--age={name}=74" for name in names(10_000))


for wanted in sys.argv[1:]:
    with open(wanted, "w", encoding="utf-8") as file:
        file.write(globals()[wanted]())
