# Notes

## Open questions about the spec
- **What does the shorthand look like?** SPEC.md gives no sample, so the syntax in README.md is
  invented. Check it against the notary's real files.
- **May a group that gives out too much make up for one that gives out too little?** Here it may
  not. Every group has to give out exactly what it received, even if the totals would come to one.
- **What is the "rewritten file"?** Here it's what the old writer makes of the old reader's parse.
  The writer stays in Python, so the new reader has to get the same shares from what it writes.
- **Is a remainder of nothing an error?** Here it isn't. Its holder is listed with a share of 0.
- **Does "always ambiguous" cover a file with a syntax error?** Here that file is refused for the
  syntax error alone, since its groups can't be known.

## Rules that must always hold
1. Usufruct and bare ownership each total exactly one, or the file is refused.
2. A person named in several branches receives the exact sum of those fractions. Nothing is rounded.
3. Two remainder claims in the same group are always reported as ambiguous.
4. A share of the usufruct never counts as bare ownership, nor the other way round.
5. I'm never told that the old reader or the rewritten file agrees when somebody's share differs.
6. None of my files is ever overwritten.

## Other rules
