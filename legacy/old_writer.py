"""The older writer of the notary's shorthand. It lays out a tree that old_reader.parse returned."""
from old_reader import EQUAL, REMAINDER, Group, Split

INDENT = "  "


def portion_text(portion):
    if portion is EQUAL:
        return ""
    if portion is REMAINDER:
        return "reste "
    return f"{portion.numerator}/{portion.denominator} "


def write_entries(group, separator, indent, out):
    for index, (portion, recipient) in enumerate(group.entries):
        out += [separator if index else "", portion_text(portion)]
        write_recipient(recipient, indent, out)


def write_recipient(recipient, indent, out):
    inner = indent + INDENT
    if isinstance(recipient, Split):
        out.append(f"{{\n{inner}US ")
        write_recipient(recipient.usufruct, inner, out)
        out.append(f";\n{inner}NP ")
        write_recipient(recipient.bare_ownership, inner, out)
        out.append(f"\n{indent}}}")
    elif not isinstance(recipient, Group):
        out.append(recipient)
    elif all(isinstance(name, str) for _, name in recipient.entries):
        out.append("(")
        write_entries(recipient, "; ", indent, out)
        out.append(")")
    else:
        out.append(f"(\n{inner}")
        write_entries(recipient, f";\n{inner}", inner, out)
        out.append(f"\n{indent})")


def write(tree):
    """Returns a file's text, with an entry on each line, except in a group that only has names."""
    out = []
    write_entries(tree, ";\n", "", out)
    return "".join(out) + "\n"
