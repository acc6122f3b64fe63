# Notes

## Open questions about the spec
- **Can a field have a closed list of values?** The spec says "every input", so none is assumed. After
  tests for "yes" and for "no", a third branch stays, since some other category would reach it.
- **What does "no path gets longer" compare?** It's taken in its strictest sense: each input meets at
  most as many tests as it did. So two equivalent branches stay apart if joining them would cost some
  input another test.

## Rules that must always hold
1. Every input gets the outcome that it got before, whichever of its fields are missing.
2. No input has to pass more tests than it did before.
3. The tree never has more tests than it had.
4. Every leaf that's left comes with an example, and that example reaches it.
5. Every test that's removed is reported once, with a reason that's true.
