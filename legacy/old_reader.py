"""The older reader of the notary's shorthand. README.md describes the notation.

`parse` turns a file's text into a tree, and `shares` works out who holds what.
"""
import re
import unicodedata
from collections import namedtuple
from fractions import Fraction

# A recipient is a name, a Group or a Split. A group's entries are (portion, recipient) pairs, and a
# portion is a Fraction, REMAINDER or EQUAL.
Group = namedtuple("Group", "entries")
Split = namedtuple("Split", "usufruct bare_ownership")
REMAINDER = "reste"
EQUAL = "equal"

# A recipient's scope is what it's inside, at any depth: a split's braces, what PP marks, or neither.
IN_SPLIT = "split"
IN_FULL = "full"
UNMARKED = "unmarked"

Holder = namedtuple("Holder", "name usufruct bare_ownership")
Token = namedtuple("Token", "kind value line")

INVISIBLE = "\u034f\u115f\u1160\u3164\uffa0"  # Unicode counts these as accents or letters.
PREPOSITION = re.compile("[àÀ]|[aA][\u0300\u0340]")  # Unicode has two codes for a grave accent.
IN_WORD = r"[^ \t\u00a0\u202f\r\n#(){};]"
TOKEN = re.compile(
    r"(?P<blank>[ \t\u00a0\u202f]+)"
    r"|(?P<line_end>[\r\n]|#[^\r\n\v\f\x85\u2028\u2029]*)"
    r"|(?P<fraction>[0-9]+/[0-9]+)"
    r"|(?P<mark>[(){};])"
    rf"|(?P<keyword>(?ai:reste|us|np|pp))(?:[.-]+|(?!{IN_WORD}))"
    rf"|(?P<word>{IN_WORD}+)"
)


class Refused(Exception):
    """The file is malformed or ambiguous, doesn't add up, or has names that look alike."""


def is_word(text):
    if any(c in INVISIBLE for c in text):
        return False
    return text[0].isalpha() and all(c.isalpha() or c in "-.'’" or "\u0300" <= c <= "\u036f" for c in text)


def tokenize(text):
    tokens, line, in_name = [], 1, False
    for match in TOKEN.finditer(text.removeprefix("\ufeff")):
        kind, value = match.lastgroup, match.group(match.lastgroup)
        if kind == "blank":
            continue

        if kind == "word" and not in_name and PREPOSITION.fullmatch(value):
            kind, value = "keyword", "à"

        is_name = kind == "word"
        if is_name:
            if not is_word(value):
                raise Refused(f"line {line}: {value!r} isn't a name")
            if in_name:
                tokens[-1].value.append(value)
            else:
                tokens.append(Token("name", [value], line))
        elif kind == "fraction":
            numerator, denominator = map(int, value.split("/"))
            if denominator == 0:
                raise Refused(f"line {line}: division by zero")
            if match.string[match.end():match.end() + 1].isalpha():
                raise Refused(f"line {line}: a letter is joined to a fraction")
            tokens.append(Token("fraction", Fraction(numerator, denominator), line))
        elif kind == "line_end":
            line += value == "\n"
        else:
            tokens.append(Token(value.lower(), None, line))
        in_name = is_name

    return tokens + [Token("end", None, line)]


class Parser:
    def __init__(self, text):
        self.tokens = tokenize(text)[::-1]

    def accept(self, kind):
        return self.tokens.pop() if self.tokens[-1].kind == kind else None

    def expect(self, kind):
        line = self.tokens[-1].line
        if token := self.accept(kind):
            return token
        raise Refused(f"line {line}: expected {kind!r}")

    def portion(self):
        if token := self.accept("fraction"):
            return token.value
        return REMAINDER if self.accept("reste") else EQUAL

    def group(self, closer, scope):
        entries = []
        while not entries or self.accept(";"):
            entries.append((self.portion(), self.recipient(scope)))
        self.expect(closer)
        return Group(entries)

    def recipient(self, scope):
        if mark := self.accept("pp"):
            if scope is IN_SPLIT:
                raise Refused(f"line {mark.line}: a single right is marked PP")
            scope = IN_FULL

        self.accept("à")
        if self.accept("("):
            return self.group(")", scope)

        if brace := self.accept("{"):
            if scope is IN_SPLIT:
                raise Refused(f"line {brace.line}: a right is split twice")
            if scope is IN_FULL:
                raise Refused(f"line {brace.line}: a share that's marked PP is split")
            self.expect("us")
            usufruct = self.recipient(IN_SPLIT)
            self.expect(";")
            self.expect("np")
            bare_ownership = self.recipient(IN_SPLIT)
            self.expect("}")
            return Split(usufruct, bare_ownership)

        return " ".join(self.expect("name").value)


def parse(text):
    """Returns the whole file as a Group."""
    return Parser(text).group("end", UNMARKED)


def fractions_of(group):
    """Returns the part of the group that each of its entries gets."""
    portions = [portion for portion, _ in group.entries]
    remainders = portions.count(REMAINDER)
    if remainders > 1:
        raise Refused("ambiguous: a group has more than one remainder")

    if EQUAL in portions:
        if portions.count(EQUAL) < len(portions):
            raise Refused("a group mixes equal shares with others")
        return [Fraction(1, len(portions))] * len(portions)

    stated = sum(portion for portion in portions if portion is not REMAINDER)
    if stated > 1 or (stated < 1 and not remainders):
        raise Refused(f"a group adds up to {stated}")
    return [1 - stated if portion is REMAINDER else portion for portion in portions]


def name_key(name):
    dotted = name.replace("ı", "i")  # casefold keeps these apart, though both are I in capitals.
    folded = unicodedata.normalize("NFC", unicodedata.normalize("NFD", dotted).casefold())
    return re.sub(r"([.'-]) ", r"\1", re.sub("[’\u02bc]", "'", folded))


def likeness(key):
    letters = re.sub("[\u0300-\u036f .'-]", "", unicodedata.normalize("NFD", key))
    return letters.replace("œ", "oe").replace("æ", "ae")


def refuse_lookalikes(holders):
    sets = {}
    for key, holder in holders.items():
        sets.setdefault(likeness(key), []).append(holder.name)
    if alike := [", ".join(names) for names in sets.values() if len(names) > 1]:
        raise Refused("these names may be one person: " + "; ".join(alike))


def shares(tree):
    """Returns a Holder for each person, in the order that the file first names them."""
    holders = {}
    pending = [(tree, Fraction(1), Fraction(1))]
    while pending:
        recipient, usufruct, bare = pending.pop()
        if isinstance(recipient, Group):
            parts = zip(fractions_of(recipient), recipient.entries)
            pending += reversed([(inner, usufruct * part, bare * part) for part, (_, inner) in parts])
        elif isinstance(recipient, Split):
            pending.append((recipient.bare_ownership, Fraction(0), bare))
            pending.append((recipient.usufruct, usufruct, Fraction(0)))
        else:
            key = name_key(recipient)
            had = holders.get(key, Holder(recipient, 0, 0))
            holders[key] = Holder(had.name, had.usufruct + usufruct, had.bare_ownership + bare)

    refuse_lookalikes(holders)
    return list(holders.values())
