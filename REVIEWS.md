# Reviews

## 2027-01-07, at 0ff2f97
One bug was found. Counts are given as loaded, good, scrap, rework.

### Bug: two corrections of several slots undo a colleague's correction, unseen
`ann` and `bo` are inspectors.
1. North reports run `r1`, slot 1, `L` (100, 90, 0, 10). It reports `r2` with slot 1, `L` (50, 50, 0, 0)
   and slot 2, `L` (10, 10, 0, 0).
2. Ann corrects slot 2 of `r2` singly, with `"rebake": true`. `L` has `waiting` 0 and `final_bp` 10000.
3. Bo, who hasn't looked at the records, sends `{"slots": [1, 2], "rebake": true}` to
   `POST /ovens/north/runs/r2/corrections`, and gets 200. The reply shows both slots as reported without
   a rebake and corrected by `bo`. It doesn't mention Ann, and only slot 2's `version` differs.
4. He had meant another run, so he takes it back with `{"slots": [1, 2], "rebake": false}`.

**The right answer** to step 4 is 409 `already_corrected` for slot 2, which is what it gets without
step 3. Rule 6 in NOTES.md says that a correction is never overwritten by someone who hadn't seen it, and
README.md says "It won't overwrite a colleague's correction". Bo never corrected that record singly.
NOTES.md does say that such a request "sets what it gives", but that can't excuse breaking rule 6.

**The program** answered 200. Ann's mark is gone, and no record shows that she made it. `L` has `started`
160, `waiting` 10 and `final_bp` 9375, in place of 150, 0 and 10000. When Ann sends
`{"slots": [2], "rebake": true}` to put it back, she gets the 409.

It's the same with `lot`. Of two slots in `A`, Ann moves slot 2 to `B`. Bo's move of both to `C` gets 409,
but if he sends `B` and then `C`, both get 200.

### Known gaps, for the owner to decide
README.md or NOTES.md names each of these. Each was tried, and could hurt a user.
- **Old corrections of counts can block marking old rebakes.** On the release from before rebakes, Ann
  corrected only a record's counts, twice. After the upgrade, Bo's `"rebake": true` for that run gets 409,
  though nobody could have set `rebake`. README.md says that corrected counts are no obstacle, and that
  marking takes one request for each run.
- **A colleague's `lot` or `rebake` can only be changed slot by slot,** even after she has been removed.
  That's NOTES.md's open question. But a new account with her name can overwrite them all without looking.
- **A rebake's own rework matches it.** `SM` (100, 100, 0, 0) and a rebake (10, 0, 0, 10) show a final
  yield of 10000, with nothing waiting or unmatched, and `SM` isn't on the rework list. The last ticket
  lets this stand.
- **A run's name that's used again loses slots without warning.** A slot with the same lot and counts as
  before is taken as a retry. If the report also has a new slot, it gets 201.
- **Names that look alike split a lot.** `L 7` with one space, two spaces or a no-break space is three
  lots. A fourth that ends in U+2800, a blank Braille cell, is accepted too.
- **A wall whose event stream goes silent shows a lot's earlier yield** until its next timed read. It
  showed 10000 for 14 s after a correction to 5000.
- **A lot can be out of sight.** The wall drops it once 50 others have changed, and someone who is paging
  through the rework list misses it if it changes meanwhile.
- **One oven's key can fill the server.** One added over 600,000 records in about 20 s, and none can be
  deleted. A removed admin's oven keys go on working, too.
- **Anyone who can reach the server sees every lot's figures.**
- **There's no going back a release.** The one from before rebakes wouldn't start on this one's data.

### Tried on the built server, with nothing else found
- About 5,000 odd names, as lots and as runs, with slashes, dots, percent escapes, markup and Unicode.
  Each lot that was accepted could be asked for by name, and the wall's page escaped the 500 that it showed.
- Repeated, null, unknown and mistyped JSON fields, bad queries, and one list's `next` given to another.
- No token, a false one, an oven's key and an inspector's token on the guarded routes. Removing an
  inspector, and replacing an admin across restarts.
- Repeats, with and without an `idempotency-key`. A repeated correction of 5,000 slots gets 409
  `already_done` in place of its first reply, and isn't applied twice.
- 1,100 corrections of 200 slots, raced with 10,000 reads and 8 kills. None was lost, stale or half done.
- Data from before rebakes. A second server on the same folder, and a journal cut short, are both refused.
- Reports of 1 MiB (0.7 s), a correction of 15,420 slots (1.2 s), the largest counts, a restart with
  660,000 records (2.8 s), and 40 readers of a changing lot of 300,000 (0.2 s at worst).

The wall wasn't tried in a real browser. Its script was run under Node, with a stand-in for the page.

## 2027-01-07, a second review, at 239c19d
No new bug was found. The code hasn't changed since the review above, so its bug and gaps are still open.

### More gaps, for the owner to decide
Each was seen on the built server. None lost an acknowledged change or gave a wrong figure.
- **When memory is nearly full, one very large lot takes down the whole wall.** With `STET_MEMORY=128M`,
  an oven reported runs of 2,000 slots, half of them in one lot. At 1.6 million records `GET /` got 500
  `over_cpu`, a little before reports got 507. With 805,000 records in that lot, `/`, `/lots` and the lot's
  own summary got 500 every time, even after a restart. They worked again at `256M`. With 1.8 million records
  in 50 lots, the first three reads after a restart got 500. It isn't counted as a bug, since it takes
  full memory and lots of that size. But README.md doesn't say what happens when memory fills, and
  records can't be deleted.
- **`/healthz` says `ok` while no report can be saved.** It did with memory full, and with a limit on the
  size of the server's files, when reports got 507. It also did after the data folder was replaced by a
  copy under the running server. Reports then got 503 for the minute that it was watched, and the wall
  looked normal. README.md says that the route tells "whether the server is ready".
- **A run's name that ends in an ordinary space gets 404, "run: it wasn't found".** So does one that
  begins with a space, or has 101 bytes. With a no-break space it gets 400 and the reason. Whoever sets
  up a controller that pads its names may think that runs have to be created first. An oven's name is
  treated the same way.
- **A mistyped oven stays in `GET /ovens` for good,** even once its only key is revoked.
- **The records of an old lot such as `27/../A` can't be listed by its name.** The first release accepted
  that name. The lot is still on the board, but its summary and its records get 400 `odd_path`. An
  inspector can move them only if they know the run.

### Tried on the built server, with nothing else found
- 12,000 random reports, retries and corrections by three inspectors, with 12 kills. After each, the
  status, the lots' yields and the rework list matched a new model that was written from NOTES.md.
- 23 odd names of ovens. No oven's key reported for another, and each was revoked only under its own oven.
- 4,680 lot names made of slashes, dots and `slots`. Each of the 2,975 that were accepted listed just its
  own record at `/lots/:lot/slots`.
- Counts such as `10.0`, `1e1` and 2^64 + 10. Bodies in chunks, in Latin-1, compressed, or with a byte order mark.
- Reports of 1 MiB with names of 100 bytes and a new lot in each slot (0.4 s at worst).
- Paging through a lot while moving its records out, across a restart, and through inspectors while removing them.
- Inspectors' names that differ in case, and odd values of `ADMIN_NAME` and `ADMIN_PASSWORD`. With memory
  full, a new admin could still be added and log in.
- README.md's settings for a proxy, with forwarded headers sent by hand: other hosts, 130 boards at
  different addresses, and one address guessing the admin's password.
- 100 boards on a year's records (0.4 s at worst), and boards that hang up while a summary is worked out.
  With a lot of 480,000 changing about 55 times a second, the slowest of 40 boards took 7 s, where README.md
  measured 3.5 s. The slowest of 200 took 17 s.
- Data from the first release, with kills during the upgrade. Going back one release and forward again,
  which works until a record is corrected, and is then refused with nothing lost.
- SIGTERM during a correction of 22,000 slots with 20 boards open, a disk limit that's reached and then
  lifted, and a data folder behind a link.

The wall still hasn't been tried in a real browser, since there's none here.
