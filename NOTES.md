# Notes

## Open questions
- **How does an admin who leaves, or whose password leaks, lose access?** Today nobody else can end
  it. Another admin can't remove them, and a new `ADMIN_PASSWORD` is ignored without a word. Only their
  own `POST /password` helps. The alternative is a higher role, set at startup, that can remove admins.
- **Do controllers ever use a run's name again,** as when a counter is reset? It's assumed that they
  don't. If one does, its new run is refused with 409, or where the slots and counts are the same, is
  taken as a retry and never counted. The alternative is for the name to include the run's date.
- **Should there be a limit on what one oven stores?** There's none, and records are never deleted. A
  faulty controller or a stolen key can fill the server's memory, and each false record has to be
  voided by hand. A limit would need the size of the plant's busiest day.
- **Are 50 lots enough for the wall?** It shows the latest 50 to change, or up to 500 with `limit`, and
  doesn't scroll or turn its pages by itself.
- **Who may see the board?** The spec doesn't say. It hangs on a wall, so the board and the lots'
  summaries are open to anyone who can reach the server. Everything else needs a sign-in or a key.
- **What is a yield a share of?** It's taken as good ÷ loaded. Rework isn't good, and nor are parts
  that were loaded but never counted. A reworked part that's loaded again counts as loaded again.
- **What if a controller reports one slot twice?** The same report is taken as a retry, and changes
  nothing. A different one is refused, since the spec leaves corrections to inspectors.
- **Should names that look alike inside be refused?** `L 7` is a different lot if its space is doubled
  or no-break, and so is `Ö` typed as two characters, or a Cyrillic `А`. The wall then shows two rows
  that read the same, each with part of the lot, until an inspector moves the records. Refusing these
  would also refuse some real names. If the plant's lot codes have a fixed form, that would settle it.

## Rules that must always hold
1. In every slot record, good, scrap and rework together never exceed the number loaded.
2. A lot's yield is its good parts over its loaded parts, across all its runs, in basis points
   rounded down. It never exceeds 10000.
3. A slot is counted once. A correction replaces its record, so the old and new counts are never
   both included, and a retry adds nothing.
4. Once a change to a lot commits, the board never shows that lot's earlier summary again.
5. Only an oven's own controller reports its slots, and only an inspector corrects them.
6. A report or a correction that was acknowledged is never lost, or overwritten by someone who
   hadn't seen it.

## Other rules
- A slot is known by its oven, run and number. Two ovens may use the same run name, but one oven
  can't use a name again for a later run. A run may be reported in several requests.
- Names of ovens, runs and lots have 1 to 100 bytes, with no control characters and no space at
  either end, and aren't `.` or `..`. They're compared exactly, so `l-7` and `L-7` are two lots.
  Only a lot's name may have a slash, which is `%2F` in a path.
- A request gets 409, and saves nothing, if it would bring in a name that begins or ends with any other
  kind of space, or with an invisible character. So does one with a lot that no path could ask for:
  it has `.` or `..` as a part between `/`, `\` or `;`, has U+FFFD, or ends in `/slots`. A name that's
  already in use isn't refused.
- A count is 0 to 1,000,000,000, and a slot's number is 0 to 1,000,000. A report may have 1 MiB, and
  can't list a slot twice.
- A correction may move a record to another lot. A lot with no records left is off the board.
- A correction that repeats a record's counts still gives it a new version, and its lot a new summary.
- A report with no slots is accepted, and changes nothing.
- Records are never deleted. To void one, correct its counts to 0. It still counts in `slots` and
  `runs`. A lot with nothing loaded has no yield, which is null in JSON.
- A record shows what the controller first reported, and who corrected it last and when, even after
  that inspector is removed. Corrections in between aren't kept.
- A controller's retry is compared with its first report, so it never undoes a correction.
- An oven may have several keys, so that one can be replaced without a gap. A key works until it's
  revoked, and can do nothing but report its own oven's slots.
- Admins come only from `ADMIN_NAME` and `ADMIN_PASSWORD`, and each name is used once. They're listed
  with the inspectors, and can't be removed. An inspector who forgets their password is removed and
  added again.
- A summary's `computed_at` says when it was worked out. A restart, or a cache that's out of room,
  has it worked out again with the same figures.
- A lot that changes moves to the first page, so someone who is paging through the lots can miss it.
- An open board catches up with a commit as soon as it can read the page again, and never goes back.
  It also reads it every 15 seconds, and hides its figures if that fails or takes 10 seconds.
- One address may have 100 event streams open. A board past that reads the page every 2 seconds.
