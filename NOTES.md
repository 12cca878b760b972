# Notes

## Open questions about the spec
- **Does trust or spoiling count for more?** The spec favors spoiling the fewest useful parts, and
  doesn't say what trust is for. Here spoiling comes first, except that a doubtful part (trust
  under 50) is a last resort.
- **Can a failed part be tested again?** "Never offered" is taken at its word, so a later pass is
  refused. A slip of the keyboard can be undone straight away.
- **Is an assembly still offered once a part has been taken from it?** Here it is, and the plan says
  what it lacks. It isn't offered while a failed or destroyed part is inside it.

## Rules that must always hold
1. A physical part is promised to only one job, even when it's inside an assembly.
2. Taking an assembly takes everything still inside it, and what's gone is never offered.
3. A part that failed a test is never offered, alone or inside an assembly.
4. No suggested removal destroys a part reserved for another repair, in whatever order the
   repairs are done.
5. The suggested steps follow the model's removal order.
6. Logging water or impact damage never raises the trust in a part.
7. What I've logged isn't lost: a command is saved whole or not at all, even if the power fails or
   someone else runs one at the same moment.
