"""The Python side of old.stet."""
import sys

import old_reader
import old_writer
from stet import Holder, Refused, Share

# Python's own limits would refuse long numbers and deep nesting that the new reader accepts.
sys.set_int_max_str_digits(0)
sys.setrecursionlimit(50_000)


def share(fraction):
    return Share(fraction.numerator, fraction.denominator)


def read(text):
    try:
        holders = old_reader.shares(old_reader.parse(text))
    except old_reader.Refused as refusal:
        raise Refused(str(refusal))
    return [Holder(name, share(usufruct), share(bare)) for name, usufruct, bare in holders]


def rewrite(text):
    try:
        return old_writer.write(old_reader.parse(text))
    except old_reader.Refused as refusal:
        raise Refused(str(refusal))
