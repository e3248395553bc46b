# Notes

## Rules that must always hold
1. In every slot record, good, scrap and rework together never exceed the number loaded.
2. A lot's yield is its good parts over its loaded parts, across all its runs, in basis points
   rounded down. Rework isn't good, and a rebake's parts count as loaded again. It never exceeds 10000.
3. A slot is counted once. A correction replaces its record, so the old and new counts are never
   both included, and a retry adds nothing.
4. Once a change to a lot commits, the board never shows that lot's earlier summary again, and no list
   includes or omits the lot because of it.
5. Only an oven's own controller reports its slots, and only an inspector corrects them.
6. A report or a correction that was acknowledged is never lost, or overwritten by someone who
   hadn't seen it, whatever series of requests they send.
7. A new admin can remove every earlier one, and no earlier one can remove them.
8. Once an admin's removal is acknowledged, their password and tokens never work again.
9. A refused request saves nothing.
10. A part counts once, however often it's baked: while nothing is unmatched, a lot's good, scrap and
    waiting together never exceed its started.
11. A final yield is never below the first-pass yield, or above 10000.
12. A lot's figures depend only on its current records, and never on the order they came in. No report
    or correction is refused for leaving parts unmatched.
13. A correction of several slots is saved whole or not at all, and no list ever shows it half done.
14. A correction of several slots changes no count, and no record that it doesn't list.
15. While the server refuses reports or corrections that it can't save, it doesn't look healthy: from such
    a refusal until one is next saved or it restarts, `/healthz` gets 503 and every wall has a warning.

## Other rules
These are the ones that neither SPEC.md nor README.md gives.

### Names
- The name of an oven, a run or a lot has 1 to 100 bytes, with no control characters and no space at either
  end, and isn't `.` or `..`. Only a lot's may have a slash, which is `%2F` in a path. A name that's coming
  into use also can't begin or end with any other kind of space or an invisible character, and has to be one
  that a path can ask for: no `.` or `..` as a part between `/`, `\` or `;`, no U+FFFD, and no `/slots` at its
  end. A retry brings in no name, even if its lot has since been emptied. Names are compared exactly, so
  `l-7` and `L-7` are two lots, and so are names that only look alike, as with a doubled or no-break space,
  `Ö` typed as two characters, or a Cyrillic `А`.

  A refused name gets 400 `bad_request`, with the reason. Its `field` is `slots[N].lot` for the first slot
  that would bring it in, `lot` in a correction, and `run` or `oven` in a path. If a path's run or oven isn't
  a name at all, a report or a request for a key gets that 400 once it's signed in, even with no slots or
  another oven's key, and any other route gets 404. But an ASCII control character or `%2F` there gets 400
  `odd_path`, whoever sends it.

### Requests
- A request with several kinds of fault may be refused for any one of them.
- A count is 0 to 1,000,000,000, and a slot's number is 0 to 1,000,000. A report may have 1 MiB, and a
  correction of several slots 128 KiB, which is enough to list any one report's slots. Neither may list a
  slot twice. There's no limit on what an oven stores.
- `rebake` is true or false. Anything else, even null, gets 400 with `field` `slots[N].rebake`, or
  `rebake` in a correction.
- Any `show` but `rework`, even an empty one, gets 400 with `field` `show` on `/` and `/lots`.

### Reports
- A slot is known by its oven, run and number, so two ovens may use the same run name. A run may be
  reported in several requests. A report with no slots is accepted, and changes nothing.
- A retry is compared with the slot's first report, so it never undoes a correction. One that differs only
  in `rebake` gets 409, but false and left out are the same.
- An oven may have several keys, so that one can be replaced without a gap. A key works until it's
  revoked, and can do nothing but report its own oven's slots.

### Corrections
- A correction of several slots may change a `lot` or `rebake` only if its sender has seen every correction
  that set it. A single correction sets what it changes, and one of several slots sets what it gives, even if
  that's the same value. An inspector has seen their own corrections, and all that came before they last
  corrected that record singly. So once someone repeats a colleague's value without having seen it, neither
  can change it with several slots until they've corrected the record singly. A new account has seen nothing,
  even if it has an old name, as when an inspector who forgot their password is removed and added again.
- In a correction of several slots, a null `lot`, a count, a `version` or a number that no slot could have
  gets 400. A missing record's 404 comes before a 409, and each names the lowest such slot.
- A correction that changes nothing still gives each record a new version, and its lot a new summary. So does
  sending a correction of several slots again.
- To void a record, correct its counts to 0. It still counts in its lot's `slots` and `runs`.
- A record shows what the controller first reported, and who corrected it last and when, even after
  that inspector or admin is removed. Corrections in between aren't kept.

### Figures and the wall
- Parts that were loaded but never counted aren't good, and aren't waiting.
- Rework and rebakes are matched only by a lot's totals. So what a rebake sends to rework again counts
  toward matching that same rebake.
- A summary's `computed_at` says when it was worked out. A restart, or a cache that's out of room,
  has it worked out again with the same figures.
- The wall shows a lot's unmatched parts in place of its final yield, in a warning color. It shows any
  other null yield as "nothing started".
- The wall doesn't scroll or turn its pages by itself. A lot that changes moves to the first page, so someone
  who is paging through the lots can miss it.
- An open board catches up with a commit as soon as it can read the page again. It also reads it every 15
  seconds, and hides its figures if that fails or takes 10 seconds.
- One address may have 100 event streams open. A board past that reads the page every 2 seconds.
- For the warning in rule 15, a report or a correction couldn't be saved if it fails with a 5xx or for lack of
  memory, even if the reply says that it may have been done. One that's turned away because the server is
  busy or can't read its HTTP doesn't count, and nor does any other write, such as a login.
