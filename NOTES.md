# Notes

## Open questions about the spec
- **May a correction shorten an estimate?** It doesn't here. A few quick steps say little about the
  next one, and a refused step costs less than an overrun.
- **Is the middle of a step a safe point?** It is here, unless a protected section is open. So a
  stop request interrupts such a step, and its rollback time is what's kept for undoing it.
- **What if a step inside a protected section doesn't fit?** It's refused like any other, with no
  signal, and the command has to back out of the section itself. To rule that out, put the section
  inside one step.

## Rules that must always hold
1. No step starts unless there's time left to finish it and then undo it, at the pace so far.
2. Nothing but my emergency override signals the command inside a protected section, however deeply
   it's nested.
3. A stop that had to wait isn't forgotten. It takes effect at the first safe point.
4. If the command dies inside a protected section, I'm told to inspect it, whatever its exit code.
5. I'm never told that unfinished work is done, or to resume beyond it.
