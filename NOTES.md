# Notes

## Rules that must always hold
1. In every slot record, good, scrap and rework together never exceed the number loaded.
2. A lot's yield is its good parts over its loaded parts, across all its runs, in basis points
   rounded down. Rework isn't good, and a rebake's parts count as loaded again. It never exceeds 10000.
3. A slot is counted once. A correction replaces its record, so the old and new counts are never
   both included, and a retry adds nothing.
4. Once a change to a lot commits, the board never shows that lot's earlier summary again, and no list
   includes or omits the lot because of it.
5. Only an oven's own controller reports its slots, and only an inspector corrects them.
6. A report or a correction that was acknowledged is never lost, or overwritten by someone who
   hadn't seen it, whatever series of requests they send.
7. A new admin can remove every earlier one, and no earlier one can remove them.
8. Once an admin's removal is acknowledged, their password and tokens never work again.
9. A refused request saves nothing.
10. A part counts once, however often it's baked: while nothing is unmatched, a lot's good, scrap and
    waiting together never exceed its started.
11. A final yield is never below the first-pass yield, or above 10000.
12. A lot's figures depend only on its current records, and never on the order they came in. No report
    or correction is refused for leaving parts unmatched.
13. A correction of several slots is saved whole or not at all, and no list ever shows it half done.
14. A correction of several slots changes no count, and no record that it doesn't list.
15. While the server refuses reports or corrections that it can't save, it doesn't look healthy: from such
    a refusal until one is next saved or it restarts, `/healthz` gets 503 and every wall has a warning.

## Other rules
- The board and the lots' summaries are open to anyone who can reach the server.
- The wall shows the latest 50 lots to change, unless `limit` says otherwise. It doesn't scroll or turn
  its pages by itself.
- Parts that were loaded but never counted aren't good, and aren't waiting.
- `rebake` is true or false. Anything else, even null, gets 400 with `field` `slots[N].rebake`, or
  `rebake` in a correction.
- `rebake` is part of a report, so one that differs only in that gets 409. False and left out are the
  same report. Records from before there were rebakes aren't rebakes.
- Rework and rebakes are matched only by a lot's totals. So what a rebake sends to rework again counts
  toward matching that same rebake.
- The wall shows a lot's unmatched parts in place of its final yield, in a warning color. It shows any
  other null yield as "nothing started".
- Any `show` but `rework`, even an empty one, gets 400 with `field` `show` on `/` and `/lots`.
- A slot is known by its oven, run and number. Two ovens may use the same run name, but an oven never
  uses a run's name again. A run may be reported in several requests.
- The same report of a slot is taken as a retry, and changes nothing. A second, different one gets 409.
- There's no limit on what an oven stores.
- Names of ovens, runs and lots have 1 to 100 bytes, with no control characters and no space at
  either end, and aren't `.` or `..`. They're compared exactly, so `l-7` and `L-7` are two lots.
  Only a lot's name may have a slash, which is `%2F` in a path.
- Names that look alike inside are different names, as with a doubled or no-break space, `Ö` typed as
  two characters, or a Cyrillic `А`.
- A request gets 400 `bad_request`, with the reason, if it would bring in a name that begins or ends
  with any other kind of space, or with an invisible character. So does one with a lot that no path
  could ask for: it has `.` or `..` as a part between `/`, `\` or `;`, has U+FFFD, or ends in `/slots`.
  A name that's already in use isn't refused, and nor is a retry whose lot has since been emptied.
- That refusal's `field` is `slots[N].lot` in a report, for the first slot that would bring in such a
  lot, counting from 0. It's `lot` in a correction, and `run` or `oven` for a name in the path. A
  request with several kinds of fault may be refused for any one of them.
- A report or a request for a key gets the same 400 if its path has a run or an oven that isn't a name at
  all, even with no slots, or with another oven's key. Signing in is checked first. Any other route gets 404.
  But a path with an ASCII control character or `%2F` in such a name gets 400 `odd_path`, whoever sends it.
- A count is 0 to 1,000,000,000, and a slot's number is 0 to 1,000,000. A report may have 1 MiB, and
  can't list a slot twice.
- A correction may move a record to another lot. A lot with no records left is off the board.
- A correction that repeats a record's counts still gives it a new version, and its lot a new summary.
- A correction of several slots gets 409 `already_corrected`, naming the first such slot, if it would
  change a `lot` or `rebake` that someone else's correction set, unless the sender has since corrected
  that record singly. A single correction sets what it changes, and one of several slots sets what it
  gives. So the sender's own corrections and the same value again never stand in the way, and nor do
  corrected counts, except in older data. A new account is always someone new, even with an old name.
- Repeating a colleague's value in a correction of several slots never counts as seeing theirs. After it,
  neither of them can change that value with several slots until they've corrected the record singly.
- In a record that was last corrected before several slots could be, whoever did that is taken to have
  set what differs from the report. If it was corrected more than once, they're taken to have set both.
- Older data has only the names of those who saw a correction, and whoever has such a name now is taken
  to have seen it. Any later correction that sets the value is protected in full.
- In a correction of several slots, a null `lot`, a count, a `version` or a number that no slot could
  have gets 400. A missing record's 404 comes before a 409, and names the lowest such slot.
- A correction of several slots may have 128 KiB, which is enough to list any one report's slots.
  Sending it again gives each record another version.
- A report with no slots is accepted, and changes nothing.
- Records are never deleted. To void one, correct its counts to 0. It still counts in `slots` and
  `runs`. A lot with nothing loaded has no yield, which is null in JSON.
- A record shows what the controller first reported, and who corrected it last and when, even after
  that inspector or admin is removed. Corrections in between aren't kept.
- A controller's retry is compared with its first report, so it never undoes a correction.
- An oven may have several keys, so that one can be replaced without a gap. A key works until it's
  revoked, and can do nothing but report its own oven's slots.
- Admins come only from `ADMIN_NAME` and `ADMIN_PASSWORD`, and each name is used once, so a removed
  admin stays removed even if the settings still name them. They're listed with the inspectors, with a
  `role` above 0.
- An admin who tries to remove themselves or a later admin gets 403. No restart changes who is earlier.
  Admins from before there was an order are earlier than all others, and can't remove one another.
- The inspectors and oven keys that a removed admin added go on working.
- If `ADMIN_NAME` is already an admin and `ADMIN_PASSWORD` is set, the start logs one line, which says
  that it isn't applied and how to replace an admin. It never shows a password.
- An inspector who forgets their password is removed and added again, and is then someone new, who
  hasn't seen their earlier corrections.
- A summary's `computed_at` says when it was worked out. A restart, or a cache that's out of room,
  has it worked out again with the same figures.
- A lot that changes moves to the first page, so someone who is paging through the lots can miss it.
- An open board catches up with a commit as soon as it can read the page again, and never goes back.
  It also reads it every 15 seconds, and hides its figures if that fails or takes 10 seconds.
- A report or a correction that fails with a 5xx, or for lack of memory, is one that the server couldn't
  save, even if the reply says that it may have been done. One that's turned away because the server is
  busy or can't read its HTTP isn't. Nor is any other write, such as a login.
- Only a report that adds a record, or a correction, ends that warning. Making room doesn't.
- One address may have 100 event streams open. A board past that reads the page every 2 seconds.
