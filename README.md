# Oven Lot Yield Board

This is an HTTP service for a plant that bakes parts in batch ovens. It shows how many of each lot's parts
are coming out good, on a wall board that updates live. Each oven's controller reports what it has baked,
and inspectors correct those reports later.

- A **lot** is a group of parts that the plant follows under one name, such as `L-7`. It may be split across
  many ovens and runs.
- A **run** is one bake in one oven.
- A **slot** is a numbered place in a run, which holds parts of one lot. Its **record** says how many were
  loaded, and how many came out good, were scrapped or were sent to **rework**, to be baked again.
- A **rebake** is a slot that holds such rework.
- A lot's **yield** is the share of its parts that are good. It's given in **basis points**, which are
  hundredths of a percent, rounded down. So 10000 is 100%, and 2 good parts of 3 are 6666.
- A lot's **summary** has its totals and yields. It's cached until one of the lot's records is added or corrected.

## Try it

Build the server, and start it with a name and a password for its first admin:

    stet build
    ADMIN_NAME=admin ADMIN_PASSWORD='a long password' tmp/main

Open the wall board at http://127.0.0.1:8080/, and run the rest in a second terminal. It needs Python 3,
and curl 7.82 or later. First log in, and give the oven `north` a key for its controller:

    url=127.0.0.1:8080
    send() { curl -s "$@"; echo; }
    field() { python3 -c "import json, sys; print(json.load(sys.stdin)['$1'])"; }
    admin=$(send $url/login --json '{"name": "admin", "password": "a long password"}' | field token)
    key=$(send $url/ovens/north/keys --oauth2-bearer $admin --json '{"password": "a long password"}' | field key)

Now report run `r1`, whose slot 1 had 30 parts of lot `L-7`. The lot appears on the wall at once.

    send $url/ovens/north/runs/r1/slots --oauth2-bearer $key --json \
      '{"slots": [{"slot": 1, "lot": "L-7", "loaded": 30, "good": 28, "scrap": 1, "rework": 1}]}'
    send $url/lots/L-7 | field yield_bp    # 9333

Suppose that an inspector finds 8 more bad parts. An admin may inspect too, so you can correct the record
yourself. Send the `version` that you saw, which starts at 1, so that you can't overwrite a later one.

    send -X PUT $url/ovens/north/runs/r1/slots/1 --oauth2-bearer $admin --json \
      '{"version": 1, "lot": "L-7", "loaded": 30, "good": 20, "scrap": 9, "rework": 1}'
    send $url/lots/L-7 | field yield_bp    # 6666

The examples below go on in the same terminal.

## Following rework

A controller marks a rebake with `"rebake": true`. A slot can't mix new and rebaked parts, so load them in
separate slots. Here 50 of 100 parts are good at once, and the rest are good after a rebake:

    send $url/ovens/north/runs/b1/slots --oauth2-bearer $key --json \
      '{"slots": [{"slot": 1, "lot": "M-1", "loaded": 100, "good": 50, "scrap": 0, "rework": 50}]}'
    send $url/lots/M-1 | field waiting     # 50

    send $url/ovens/north/runs/b2/slots --oauth2-bearer $key --json \
      '{"slots": [{"slot": 1, "lot": "M-1", "loaded": 50, "good": 50, "scrap": 0, "rework": 0, "rebake": true}]}'
    send $url/lots/M-1 | field final_bp    # 10000

| A summary's | Is |
|-|-|
| `loaded`, `good`, `scrap`, `rework` | The sums over all the lot's records, rebakes included |
| `yield_bp` | `good` over `loaded`, so 6666 for M-1. Null if `loaded` is 0 |
| `started` | The parts loaded in records that aren't rebakes |
| `rebaked` | The parts loaded in rebakes |
| `waiting` | `rework` minus `rebaked`, or 0 if that's negative |
| `unmatched` | `rebaked` minus `rework`, or 0 if that's negative. A report is late, or a record is wrong |
| `first_pass_bp` | The good parts of records that aren't rebakes, over `started`. Null if `started` is 0 |
| `final_bp` | `good` over `started`. Null if `started` is 0, or while `unmatched` is above 0 |

The wall shows the first-pass and final yields. Open http://127.0.0.1:8080/?show=rework for a wall of just
the lots with waiting or unmatched parts.

A correction may set or clear `rebake`, and keeps it as it is if it leaves it out. If rework is thrown away,
correct it to scrap in the record that sent it to rework. Until then it shows as waiting.

## Correcting several slots

If a lot's name was mistyped, or a rebake wasn't marked, an inspector can correct many slots of one run
at once. List their numbers, with `lot`, `rebake` or both. Here `N-11` should have been `N-1`:

    send $url/ovens/north/runs/c1/slots --oauth2-bearer $key --json '{"slots": [
      {"slot": 2, "lot": "N-11", "loaded": 40, "good": 36, "scrap": 0, "rework": 4},
      {"slot": 3, "lot": "N-11", "loaded": 20, "good": 19, "scrap": 1, "rework": 0}]}'
    send $url/ovens/north/runs/c1/corrections --oauth2-bearer $admin --json '{"slots": [2, 3], "lot": "N-1"}'
    send $url/lots/N-1 | field started     # 60

Each record keeps its counts, and gets a new version with the inspector's name. All are saved or none
are, and a slot that has no record gets the request 404.

**It won't overwrite a colleague's correction.** If it would change a `lot` or `rebake` that someone else's
correction set, it gets 409 `already_corrected`, with the slot's number. Look at that record, and either
leave it out or correct it singly, with its `version`. Sending a colleague's value again is accepted, but
doesn't count as seeing their correction. Corrected counts are no obstacle. Corrections that an earlier
release saved have [some limits](#upgrading).

## Routes

| Who | Route | What it does |
|-|-|-|
| Anyone | `GET /` | The wall board, with the latest lots to change first |
| | `GET /lots`, `GET /lots/:lot` | The same summaries as JSON |
| | `GET /?show=rework`, `GET /lots?show=rework` | Only the lots with waiting or unmatched parts. `limit` counts just those |
| | `GET /events` | A server-sent event named `changed`, at once and whenever there's news |
| | `GET /healthz` | Whether the server is ready. It gets 503 while [reports aren't being saved](#when-the-disk-or-memory-fills) |
| | `POST /login` | Takes `name` and `password`, and returns a bearer `token` |
| The oven's key | `POST /ovens/:oven/runs/:run/slots` | Reports slots. All are saved or none are, and it's safe to retry |
| An inspector or admin | `GET /ovens/:oven/runs/:run/slots`, `GET /lots/:lot/slots` | Lists slot records |
| | `PUT /ovens/:oven/runs/:run/slots/:slot` | Corrects one. It gets 409 unless `version` is the record's current one |
| | `POST /ovens/:oven/runs/:run/corrections` | Gives the listed `slots` a `lot`, a `rebake` or both. All are saved or none are |
| | `POST /password`, `POST /logout` | The first takes `password` and `new_password` |
| An admin | `POST /ovens/:oven/keys` | Takes the admin's `password` and an optional `label`, and shows the `key` once |
| | `GET /ovens`, `DELETE /ovens/:oven/keys/:id` | Lists and revokes keys |
| | `POST /inspectors`, `GET /inspectors`, `DELETE /inspectors/:id` | Manages accounts. The first takes `name` and `password`, and the last also removes an earlier admin |

The board and each list but `/ovens` take `limit` (50, and up to 500) and `from`, which is the previous
page's `next`. An error looks like `{"error": "stale_version", "message": "…"}`. A new name that's refused
gets 400, with a `field` that says where it is, such as `run`, or `slots[2].lot` for a report's third slot.

## Running it in a plant

The server listens on `HOST` (127.0.0.1) and `PORT` (8080), and saves its data in the folder `DATA` (data).
To serve a plant, put it behind a TLS proxy, and set `HOSTS` to its name and `STET_BEHIND_PROXY=https`.
Anyone who can reach it can see the wall and every lot's summary.

### Setting up a controller

Give each oven its own key, as in the first example. Check the oven's name first, because its first key adds
it. A mistyped oven stays in `GET /ovens` for good, even once its keys are revoked.

Put the date and time in each run's name, as in `2027-01-07T0930`, and don't rely on a counter that can
be reset. An oven must never use a run's name again, because the server takes it for the earlier run. A
slot with different counts then gets the whole report refused with 409, and one with the same lot and
counts is taken as a retry, and is never counted.

### Replacing an admin

Admins come only from `ADMIN_NAME` and `ADMIN_PASSWORD`. The password is read only when that admin is first
added, so change it later by `POST /password`. While it's still set, each later start logs a line which says
that it isn't applied, and how to replace an admin.

1. Restart with a new `ADMIN_PASSWORD`, and an `ADMIN_NAME` that no admin or inspector has ever had.
2. Log in as the new admin, and find the old one's `id` in `GET /inspectors`, where an admin has a `role`
   above 0. Remove them by `DELETE /inspectors/:id`. Their password and tokens stop working at once, and
   for good, even if the settings name them again.
3. Look over `GET /inspectors` and `GET /ovens`. The inspectors and oven keys that the old admin added
   go on working, so that no run is lost, but the old admin may know those passwords and keys. Remove
   any that you don't recognize, and replace any that they may have kept.

An admin can remove any admin who was added before them. Trying to remove a later one, or themselves, gets 403.

### When the disk or memory fills

Reports and corrections then get 507, or with memory full sometimes 503 or 500. They also get 503 if the
disk fails, or the data folder is replaced under the running server. From the first such refusal, `/healthz`
gets 503, and every wall says above its figures that reports aren't being saved. An open wall shows that
within 15 seconds. Reads are still served, and reports and corrections are still tried.

1. Find the cause in the server's log. Records can't be deleted, so it needs more room:
   - **The disk:** free some space or enlarge it, and leave the files in `DATA` alone. It needs no restart.
   - **Memory:** restart with a higher `STET_MEMORY`, such as `2G`. Without that setting the limit is the
     container's or the machine's. Saving stops at about three quarters of it, so aim to stay under half.
   - **A replaced folder:** stop the server, put the right folder at `DATA`, and start it.
2. Have the controllers send their refused reports again, which is safe, and inspectors their corrections.
3. The 503 and the warning end when a report or a correction is next saved. A retry that adds nothing doesn't
   count. A restart ends them too, even if nothing was put right, until the next refusal.

- **A proxy mustn't hold back requests because of that 503.** It would take the walls down, and keep out the
  report that would end it. Use `/healthz` to alert someone, and not to route requests or restart the server.
- **With memory nearly full, a very large lot can fail the wall.** At `STET_MEMORY=128M`, a lot of 805,000
  records made `/`, `/lots` and its own summary get 500, even after a restart, until the limit was raised.

### Size and speed

- Records are held in memory as well as on disk. A million with short names took about 110 MB.
- After each change, a lot's summary is worked out from all of its records. With 40 boards open and one lot
  changing all the time, the slowest read took 0.2 s when that lot had 120,000 records, and 3.5 s at 480,000.
  At 2.4 million, some took over the 10 seconds after which a board hides its figures.
- With 400,000 records in 1,000 lots, a page of rework took under 0.01 s to find two lots, and 0.1 s to show
  500 that weren't cached. It looks at each lot that it passes over, so with 400,000 lots it took 0.2 s.
- The longest correction, of over 23,000 slots, took about 2 s, and other writes wait for it.

## Upgrading

This release opens the data of every earlier one. If you're starting with no data, skip this section.

**You may not be able to go back.** Once a rebake has been saved, a release from before there were rebakes
won't start on the data. Once any record has been corrected, nor will one from before corrections saved
which accounts had seen them.

**Old rework shows as waiting until an inspector marks its rebakes,** since records from before there were
rebakes are read as not being rebakes. Correct those records with `"rebake": true`, which takes
[one request for each run](#correcting-several-slots).

**That request can get 409 `already_corrected` for an old record whose counts alone were corrected.** Before
several slots could be corrected at once, nothing was saved about who had set what. So the last inspector to
correct such a record is taken to have set whatever differs from its report. If it was corrected more than
once, they're taken to have set both `lot` and `rebake`. Correct the slot that the 409 names singly, with its
`version`, its lot and counts as they are, and `"rebake": true`. Then send the run's request again.

**Older corrections have less protection.** Earlier releases saved only the names of those who had seen one,
and counted anyone who had repeated its value. So such an inspector, or a new account with one of those
names, can still overwrite it unseen. Whatever a correction sets from now on is protected in full, even in
an old record.

**Old names go on working, but some lots can't be asked for by name.** The first release took names that are
now refused, such as `27/../A`. That lot is still on the board, but asking for its summary or its records gets
400 `odd_path`. An inspector can move them to another lot only by knowing their runs.

**Admins from before there was an order can't remove one another.** They count as earlier than all others,
so [a new admin](#replacing-an-admin) can remove any of them.

## What's proved, and what isn't

Stet's compiler proves some of the program's rules for every input, and the rest are checked as it runs or
only tested. `stet prove` checks the proofs, and `stet test --scripts` runs the tests. NOTES.md lists the
rules, and AGENTS.md says where things are in the code.

**Proved about a lot's figures:**
- Its loaded, good, scrap and rework are the sums over its own records, and its slots and runs count them.
- Its yield is good ÷ loaded in basis points, rounded down. It never exceeds 10000, and is 10000 only if
  every part is good.
- Its started, rebaked, waiting, unmatched, first-pass yield and final yield are as in
  [the table above](#following-rework), whatever order the records came in.
- While nothing is unmatched, its good, scrap and waiting together never exceed started.
- Its final yield is never below its first-pass yield or above 10000, and is 10000 only with no scrap and
  nothing waiting.
- It has a summary exactly while it has records.
- A kept summary is never out of date. `/`, `/lots` and `/lots/:lot` give the figures of the records as
  they stood at one moment during the request, even for a lot that has left the board and come back. All
  the lots on a page are from the same moment.
- Adding or correcting a record, by any route, ends the kept summaries of its old and new lots. That other
  lots keep theirs is proved for one record at a time, and only tested for a whole request.

**Proved about reports and corrections:**
- A new slot is saved as it was sent, at version 1. Reporting a slot that already has a record changes
  nothing. When a report is saved, each of its slots is on record, and the receipt counts the new ones.
- A valid correction of one slot is accepted exactly when it names the current version. It replaces just
  that record, and adds 1 to its version. It keeps the time of the report, and `rebake` unless it gives one.
- A correction of several slots gives each listed record the values sent, keeps its counts and its report,
  and adds 1 to its version. It changes no other record.
- A correction of several slots never undoes a colleague's `lot` or `rebake` unseen. Once a correction has
  set one, nobody else changes it until they correct that record singly, whatever corrections come between.
  A request's slots are accepted exactly when each is listed once, has a record, and would lose no such value.
  Inspectors are told apart by their accounts' ids. That a new account never gets an earlier one's is only tested.
- No route removes a record, loses what the controller reported, or changes a record without raising its
  version. Only someone with an account changes one, and it then has their name and the time.

**Proved about admins and names:**
- A new admin's role is above an inspector's, and above that of every account it's compared with. That
  it's compared with them all, and decides who can remove whom, is only tested.
- A report is refused for a new name exactly when a new slot would bring in a run's or a lot's name that
  isn't allowed. Which names are allowed is only tested.

**Where the proofs stop:**
- They trust Stet's libraries: that the store's tables and indexes are right, that a read sees every change
  that has been saved, and that the cache returns only what it was given.
- They cover only data that this program wrote, starting from an empty store. Data from an earlier release,
  or that was edited in some other way, isn't covered.
- They don't cover reading a request's JSON, or writing the reply's JSON or HTML. They don't say which lots
  are on a page, or that a good request isn't refused for some other reason.

**Checked at run time:**
- Good, scrap and rework never exceed loaded, wherever a record is read from a request or built.
- Each caller has the key, session or role that the route needs. Only an admin adds an oven, and an account
  is removed only by someone with a higher role.
- A new name has nothing unseen at either end, and fits in a path, whichever route brings it in.
- A summary from the cache is for the lot that was asked for, and its current `revision`.

**Only tested:**
- Valid requests are accepted and others get the right refusal, every lot is listed, and a summary is kept
  until its lot changes. src/model.tests sends reports, retries and corrections, replaces an inspector and
  restarts, and after each compares the summaries, wall page, records and events with a plain model.
- From end to end, a read after a commit never gets an earlier summary. The tests race reads with writes.
- `show=rework` lists just the lots with waiting or unmatched parts, and never includes or omits one for its
  earlier figures. That's compared with the model, raced, and run on a year's records.
- A correction of several slots gets the right reply and is saved whole or not at all, and no list shows it
  half done, through races and crashes.
- In older data, records from before there were rebakes aren't rebakes, the right inspectors are taken to have
  seen each correction, names go on working, and a new admin can remove the old ones.
- Acknowledged changes survive crashes, power cuts and a full disk.
- `/healthz` and the wall say so while reports can't be saved, and only then. That's tried with each kind of
  write on a full or broken disk, and in the built server with memory full or its folder replaced.
- Each route refuses those who may not use it, and each list can be read in pages.
- An admin can remove just those added before them, through restarts. A removed admin's password and tokens
  never work again, through races, crashes and power cuts.
- Every new lot can be asked for by its name.
- A refusal points out the name at fault, and a refused request saves nothing.
- Passwords, keys and tokens aren't logged or saved. No reply tells a visitor or another oven who corrected
  a record, or more of how a lot's totals are split among its slots than its summary says.
- An open board follows each change, never goes back, reconnects, and hides its figures when it can't read
  them. test/open_board.py runs src/wall.js against the built server, with a small interpreter and a fake
  tab of this project's own.

**Not tested:** nobody has tried the page in a real browser, or checked how it looks. No test goes back to an
earlier release, or asks for an old lot such as `27/../A`.
