# Notes

## Open questions
- **What is a hook's "share"?** SPEC.md doesn't say who it's shared with. If one wave divided all
  the remaining grace, a stuck listener alone in the first wave would leave nothing for the
  database. So the grace is divided equally among all the hooks that haven't had their turn, in this
  wave and in later ones. The price is that a slow first hook can be abandoned with grace to spare.
- **What about a dependency that's never registered?** It has to be accepted at first, or services
  couldn't register in any order. At shutdown it holds nothing up, and it's reported, since a
  misspelled name would otherwise lose its ordering in silence.
- **What if a share is less than a millisecond?** The hook is abandoned without being started, and
  reported, since its first wait would be cut short anyway.

## Rules that must always hold
1. My hook never starts before every hook that depends on it has finished or been abandoned.
2. The budgets of one wave never add up to more than the grace that remains, in whole milliseconds.
3. A hook that overruns, fails or crashes doesn't stop the others from draining.
4. A dependency cycle is refused when it's registered, and nothing else is refused as one.
5. My hook runs at most once.
6. The report says what happened to every hook, and never calls an interrupted one finished.
