# Oven Lot Yield Board

An HTTP service that shows each lot's yield across many oven runs. Oven controllers post slot records
with their own keys, inspectors correct them, and a wall board at `/` updates live. Each lot's summary
is cached until one of that lot's records is added or corrected.

## Running it

    stet build
    ADMIN_NAME=admin ADMIN_PASSWORD='a long password' tmp/main

It listens on `HOST` (127.0.0.1) and `PORT` (8080), and saves its data in the folder `DATA` (data).
To serve a plant, put it behind a TLS proxy, and set `HOSTS` to its name and `STET_BEHIND_PROXY=https`.
Records are also held in memory, where a million with short names took about 110 MB.

Open http://127.0.0.1:8080/, and watch it as you give an oven a key, report a run and correct it:

    url=127.0.0.1:8080
    field() { python3 -c "import json, sys; print(json.load(sys.stdin)['$1'])"; }
    admin=$(curl -s $url/login --json '{"name": "admin", "password": "a long password"}' | field token)
    key=$(curl -s $url/ovens/north/keys --oauth2-bearer $admin --json '{"password": "a long password"}' | field key)

    curl $url/ovens/north/runs/r1/slots --oauth2-bearer $key --json \
      '{"slots": [{"slot": 1, "lot": "L-7", "loaded": 30, "good": 28, "scrap": 1, "rework": 1}]}'
    curl -X PUT $url/ovens/north/runs/r1/slots/1 --oauth2-bearer $admin --json \
      '{"version": 1, "lot": "L-7", "loaded": 30, "good": 20, "scrap": 9, "rework": 1}'
    curl $url/lots/L-7    # {"lot":"L-7","yield_bp":6666,"loaded":30,"good":20,…}

## Routes

| Who | Route | What it does |
|-|-|-|
| Anyone | `GET /` | The wall board, with the latest lots to change first |
| | `GET /lots`, `GET /lots/:lot` | The same summaries as JSON |
| | `GET /events` | A server-sent event named `changed`, at once and whenever there's news |
| | `GET /healthz` | Whether the server is ready |
| | `POST /login` | Takes `name` and `password`, and returns a bearer `token` |
| The oven's key | `POST /ovens/:oven/runs/:run/slots` | Reports slots. All are saved or none are, and it's safe to retry |
| An inspector or admin | `GET /ovens/:oven/runs/:run/slots`, `GET /lots/:lot/slots` | Lists slot records |
| | `PUT /ovens/:oven/runs/:run/slots/:slot` | Corrects one. It gets 409 unless `version` is the record's current one |
| | `POST /password`, `POST /logout` | The first takes `password` and `new_password` |
| An admin | `POST /ovens/:oven/keys` | Takes the admin's `password` and an optional `label`, and shows the `key` once |
| | `GET /ovens`, `DELETE /ovens/:oven/keys/:id` | Lists and revokes keys |
| | `POST /inspectors`, `GET /inspectors`, `DELETE /inspectors/:id` | Manages accounts. The first takes `name` and `password` |

The board and each list but `/ovens` take `limit` (50, and up to 500) and `from`, which is the previous
page's `next`. An error looks like `{"error": "stale_version", "message": "…"}`.

## What's proved, and what isn't

**Proved,** taking the store's word for its tables and indexes:
- When a summary is worked out, its loaded, good, scrap and rework are the sums over that lot's
  records, and no others. Its yield is good ÷ loaded in basis points, rounded down. A yield never
  exceeds 10000, and is 10000 only if every part is good.
- An inspector's valid correction is accepted exactly when it names the record's current version, and
  replaces that one record. Reporting a slot that already has a record changes nothing.
- No route removes a record, loses the counts that the controller reported, or changes a record
  without raising its version.
- Whichever route adds or corrects a record, its old and new lots each get a newer revision in the same
  change, or leave the board if they have no records left.

**Checked at run time:** good, scrap and rework never exceed loaded, which is tested wherever a record
is read from a request or built. So is each caller's key, session and role.

**Only tested:**
- That a read after a commit never gets an earlier summary, and that a summary is kept until then. The
  cache's key is the lot and its revision. The tests race reads with writes, and compare the board
  with a plain model.
- That acknowledged changes survive crashes, power cuts and a full disk.
- Who may use each route, the counts of runs and slots, paging, the JSON, the HTML and the events.

**Not tested:** src/wall.js, which refreshes the open page, and the page's look. Neither has been tried
in a browser.
