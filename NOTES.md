# Notes

## Open questions
- **Who may see the board?** The spec doesn't say. It hangs on a wall, so the board and the lots'
  summaries are open to anyone who can reach the server. Everything else needs a sign-in or a key.
- **What is a yield a share of?** It's taken as good ÷ loaded. Rework isn't good, and nor are parts
  that were loaded but never counted. A reworked part that's loaded again counts as loaded again.
- **What if a controller reports one slot twice?** The same report is taken as a retry, and changes
  nothing. A different one is refused, since the spec leaves corrections to inspectors.

## Rules that must always hold
1. In every slot record, good, scrap and rework together never exceed the number loaded.
2. A lot's yield is its good parts over its loaded parts, across all its runs, in basis points
   rounded down. It never exceeds 10000.
3. A slot is counted once. A correction replaces its record, so the old and new counts are never
   both included, and a retry adds nothing.
4. Once a change to a lot commits, the board never shows that lot's earlier summary again.
5. Only an oven's own controller reports its slots, and only an inspector corrects them.
6. A report or a correction that was acknowledged is never lost, or overwritten by someone who
   hadn't seen it.
