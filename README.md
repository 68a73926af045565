# When Old Forms Stop Circulating

An HTTP download service that remembers how long it has allowed outside caches to keep each file,
and calculates when a replacement will have reached everyone.

A *form* is a group of files: the form itself and its instruction sheets. Editors upload drafts, and
schedule a *change* that serves some of them from one moment on. As it approaches, all of the form's
files are sent with shorter reuse periods. A *release* has one change, a *part*, in each of several
forms, all with one time, so a sheet that many forms share can be a form of its own. NOTES.md has the
rules.

## Running it

    stet build
    EDITOR_TOKENS=ann:[REDACTED] tmp/main

`EDITOR_TOKENS` lists `name:token` pairs, with commas between them. `HOST`, `PORT` and `DATA` default
to 127.0.0.1, 8080 and data/, and `HOSTS` lists the names that it answers to. In another shell:

    api() { curl -sS -H 'Authorization: Bearer [REDACTED]' "127.0.0.1:8080$@"; }
    upload() { api /forms/w4/files/$1 -H 'Content-Type: text/plain' --data-binary "$2" | cut -d'"' -f4; }

    # Publish a form and its sheet, which may be reused for an hour.
    api /forms/w4 -X PUT --json '{"reuse_seconds": 3600}'
    api /forms/w4/changes --json "{\"versions\": [\"$(upload form.txt 2027)\", \"$(upload sheet.txt help)\"]}"

    # Register a cache, and download as it would.
    key=$(api /caches --json '{"name": "edge", "how_to_clear": "Call the CDN desk"}' | cut -d'"' -f12)
    curl -si -H "X-Cache-Key: $key" 127.0.0.1:8080/files/w4/form.txt

    # Schedule next year's form.
    api /forms/w4/changes --json "{\"versions\": [\"$(upload form.txt next)\"], \"at\": \"2099-01-01T00:00:00Z\"}"

    # Withdraw this year's. Clear the listed cache by hand, and then say so.
    id=$(api /forms/w4/withdrawals --json '{"reason": "A misprint"}' | cut -d'"' -f4)
    api /forms/w4/changes/$id
    api /forms/w4/changes/$id/clearings --json '{"cache": "edge"}'

Whoever runs it should know that:
- Those behind a registered cache are told to ask it each time, but a second CDN there would read
  `CDN-Cache-Control` too, and has to be cleared with it.
- HTTP's rules and the machine's clock are trusted, so a report makes no allowance for a cache that
  serves stale copies or miscounts their age, or for a clock that's wrong.
- A withdrawal that can't be saved, as on a full disk, is refused, and its files are still sent until
  you make room and withdraw them again.
- A cache can be removed while it may hold a copy, but it can't be cleared after that, so a report
  waits for its copies to run out, which can take a year. To retire one, replace its key and tell
  nobody the new one, keep it registered until its copies have run out, and then remove it.
- A key is taken as proof of who holds a copy, so copies fetched with a stolen key count as cleared
  with that cache, and a report can say `complete` while they're valid.
- Only promises count as circulation, so a download that's under way may still deliver a version
  after it's been declared out.

## Routes
Anyone may `GET` or `HEAD` `/files/:form/:file`, which is 410 while the file is withdrawn. A
registered cache sends its key in `X-Cache-Key`, and reads its period from `CDN-Cache-Control`. If the
file is replaced before that reply begins, the cache gets the new version, and once it has begun, it's
cut off. `/healthz` is public too. The rest are for editors:

| Route | What it does |
|-|-|
| `PUT /forms/:form`, `GET /forms` | Sets a form's `reuse_seconds`, or lists the forms |
| `POST /forms/:form/files/:file` | Uploads the body as a draft |
| `GET /forms/:form/versions`, `…/:id`, `…/:id/content` | Shows each version's `stage`, `valid_until` and `is_out_of_circulation`, or its bytes |
| `POST /forms/:form/changes` | Schedules the drafts in `versions`, `at` a time or `immediately`. With neither, it's for when the last old copy expires |
| `PATCH`, `DELETE /forms/:form/changes/:id` | Moves a pending change in the same way, or cancels it |
| `POST /forms/:form/withdrawals` | Stops serving the `files`, or else all of them, for a `reason`. That's a change too |
| `GET /forms/:form/changes`, `…/:id` | Lists the changes, or reports on one |
| `POST /forms/:form/changes/:id/clearings` | Records that a `cache` has been cleared of the change's old versions |
| `POST /releases` | Schedules `forms`, each a `form` and its `versions`, for one time, which is given as for a change |
| `POST /withdrawals` | Withdraws `forms`, each a `form` and any `files`, for a `reason`. That's a release too |
| `PATCH`, `DELETE /releases/:id` | Moves or cancels every part of a pending release. A part's own route refuses with `in_release` |
| `PUT`, `DELETE /releases/:id/forms/:form` | Adds that form's part or replaces its `versions`, or cancels it unless it's the last |
| `GET /releases`, `…/:id` | Lists the releases, or reports on one |
| `POST /releases/:id/clearings` | Records that a `cache` has been cleared of every part's old versions |
| `POST /caches`, `GET /caches` | Registers a `name` and `how_to_clear`, and shows its `key` once, or lists the caches |
| `PUT /caches/:cache`, `POST /caches/:cache/key` | Changes `how_to_clear`, or replaces the key |
| `DELETE /caches/:cache` | Removes the cache. Its key stops working, and its name and its place are free |

A `POST`, `PUT`, `PATCH` or `DELETE` takes its options in the body. With a query it gets 400
`unknown_name`, as for a misspelled field, and changes nothing. A bare `?` is no query.

A change's report has:
- `status`: `scheduled`, `old_copies_remain` or `complete`.
- `reaches_everyone_at`: the latest moment that an old copy may still be valid.
- `caches_to_clear`: once it has taken effect, each registered cache that may hold one, and its `paths`.
- `public_copies_valid_until`: the end of the promises that no clearing reaches, if there were any.
  Those are the public's, and a removed cache's until they run out.
- `later_changes`: the `id`, `at` and `files` of each pending change that will replace any of its
  files afterward, earliest first. One of those would undo a withdrawal or a correction.

A part has its `release` wherever it's shown. A release's report has those five fields for all its
parts together, with each cache once and each later change's `form`, and lists the `parts`. A request
about a release is all or nothing. If a part is refused, the message begins with its form's name.

Lists of forms, versions, changes and releases take `limit`, and `from`, which is the last page's
`next`. A file may be 50 MiB and a reuse period a year. A form may have 2,000 versions and 100 pending
changes, and there may be 100 caches. Those all hold at once. Data that's already over them is kept,
and can't grow further past them, though a form with millions of promises may be too large to change.
A request about a full form or release takes up to about 200 MiB on top of the stored data, so give
the server at least 1 GiB.

A release may have 500 forms and 1,000 files. With the longest names, 100 caches and 2,000 old
versions, a request about one takes about a second. With a longer history it may be refused, and then
changes nothing:
- A clearing may get 413 from about 5,500 old versions that 100 caches have fetched, since one save
  may write 64 MiB. Clear its parts one by one.
- A request is stopped after 10 s of work, and other saves wait for it until then. It takes about 1 s
  for each 12,000 of its forms' versions that 100 caches have fetched, so expect that at about
  100,000 of them. Expect it too if over 50,000 changes have fallen due since their forms were last
  asked about. Listing each form's changes applies those.
- One that needs more than 1 GiB, or than the server has left, is stopped too. If that happens during
  its save, the reply is a 500 that says to check whether it was done.

### A full store
Once the data takes three quarters of the memory limit (`STET_MEMORY`), adding to it gets 507. Each
form can still be withdrawn once, alone or with others, whatever the reason and however many files it
has. For that it keeps 4 KB of padding in memory, and 384 bytes for each version. Changes still take
effect on time, and can be reported on and cleared. For that a pending change keeps 768 bytes for each
of its files and 128 for each of their versions, and at least 2 KB. These limits are left:
- The request itself has to fit, and a full store gives one about 1/72 of the limit. At 1 GiB that's
  enough for 2,000 files with the longest names and 5 caches, for 100 files that 100 caches hold, or
  for 500 forms that none holds. It isn't enough for 200 files that 100 caches hold. A request that
  doesn't fit gets 507, 503 or a 500 that says to check. Then raise the limit, or withdraw fewer
  forms at a time.
- A change that's too large for a request to save is still served on time, and its form's files are
  sent with `no-store` until it has been saved. Each download under way takes about 60 KB, so give a
  full store 512 MiB or more for 400 at once.
- A withdrawal of several forms is still a release, of at most 500 forms and 1,000 files.
- A form that has spent its padding gets it back within a minute of there being room. Until then, a
  withdrawal that includes it may get 507 if it saves over about 1 KB, as a long reason or more than
  a few files do.
- Earlier programs kept less padding. The rest is set aside just after this one starts, which takes
  room, and until then a withdrawal or a clearing may get 507. So if the store is nearly full, raise
  the limit before you upgrade.

## What's proved, and what's tested
The proofs take the store's word for its tables, and say nothing of a request that panics. They also
share two gaps:
- They know of copies only through saved promises and recorded clearings. If a download reaches a
  cache after it was cleared by hand, a report can say `complete` while that copy is valid. The check
  on a download is proved to stop a copy that a registered cache may keep, once its version has
  ended or its replacement is due. That it's made again before each later piece of the file, and then
  cuts the download off, is only tested.
- "Accepted" means that a request isn't refused before it's saved. The save can still be refused, as
  on a full disk. A report is then made all the same, as if the changes that are due had been saved.

**Proved of everything that any route saves,** and checked again at each save:
- A version keeps its name, type, size and hash, and its stored bytes are never edited or removed.
- A new promise is only saved for a version that's being served, and ends by its form's next change.
- No saved promise is dropped or shortened, except by clearing a registered cache of an ended
  version, as of the moment that's recorded. Removed caches' promises about a version may be merged
  into one, which lasts as long as any of them did, and isn't a new promise.
- A served version never becomes a draft, and one that's been replaced or withdrawn stays that way.
- A change never takes effect early. When it does, all its new versions have been published, and
  from then on it's never edited or removed.
- A withdrawal leaves none of its files being served to new downloads.
- No cache is added past the 100th, and no version past a form's 2,000th.
- Every part has its release's time.

Two more are proved for every route, and not checked again:
- A version only starts or stops being served through a change that takes effect in the same save.
- That change ends the versions that its files were served as, and notes as an old version each that
  a cache may hold after it.

**Proved of a download:**
- It's offered a version from the last change that's due to replace its file, whether or not that
  has been saved, or else the version that's being served, if there is one. That such a change's
  version is scheduled, and is of that file, is checked on every call. That it's the same one that
  saving the change would serve is only tested.
- Making the offer edits no more than that version's row, however large the changes that are due.
  That saving those is only tried by one download at a time, and seldom after a failure, is only
  tested, by timing bursts.
- It's only granted a period once the changes that are due and a promise that covers it have been
  saved, and whether or not it turns out to be a 304. That promise ends by the form's next change,
  and the seconds that are worked out from it don't outlast it.
- No reply about a version begins, even a 304, unless the latest check passed. A try that's stopped
  before then has sent nothing, and the download goes on until one is sent or it's refused. That the
  check is of that try's version and the present time, that a replacement never leads to a 410, and
  that the next try gets the new version, are only tested.
- Otherwise the proofs stop where that version and the headers for that period are handed to
  `contents.send`, which only this route and the editors' preview call. The headers' text, that their
  seconds are counted from the time of sending, telling which cache is asking, and sending the right
  bytes are only tested.

**Proved of a change's report,** which is only made once the changes that are due have taken effect:
- Its old versions are exactly those that the change noted, or while it's pending, those of its
  files that are served or may be held after it.
- `reaches_everyone_at` is the end of their last promise, or the change's own time if that's later.
  `public_copies_valid_until` is the end of their last promise that's to the public, or to a removed
  cache and still running.
- It's `complete` exactly when the change has taken effect and each of them is out of circulation.
  That means that it has ended, and each of its promises has run out or been cleared.
- Once the change has taken effect, `caches_to_clear` has just the registered caches that may hold
  one, each with its name, the end of its last promise and every path that it may hold.
- `later_changes` has just the form's pending changes that share a file with it and, if it's pending
  too, have a later time. Each has its own time and all its files, and the earliest is first.
- The reply to a withdrawal accounts for every version that those files have ever been served as,
  and lists every pending change that will replace one of them.
- The proofs stop at the report's fields. Its JSON, the spelling of a path, `how_to_clear`, the order
  of later changes that tie, that two pending changes never replace a file at the same moment, and
  that nothing is listed twice and no path needlessly, are only tested.

**Proved of a clearing:** it's accepted for any registered cache once the change has taken effect.
It ends the named cache's promises about the named change's old versions, and touches no other
promise. Clearing a release does the same for the old versions of all its parts. No other route
clears one.

**Proved of removing a cache:** it's accepted exactly when a cache has that name. It removes that
cache, and changes no other cache and no promise. These are only tested: that the route removes the
name it was given and does nothing else, that the key is then refused, even after a crash, and that a
new cache with that name takes over none of its promises.

**Proved of a release,** besides all that's proved of its parts as changes:
- Its report is only made once the changes that are due in its forms have taken effect.
- It's `scheduled` exactly when every part is pending. Otherwise it's `complete` exactly when every
  part has taken effect and each of their old versions is out of circulation.
- No old copy is valid from `reaches_everyone_at` on. Those that no clearing reaches have run out by
  `public_copies_valid_until`.
- `caches_to_clear` misses no registered cache or path of a part that has taken effect, and
  `later_changes` misses no change that will replace one of its files afterward.
- A withdrawal of several forms leaves none of the files that it was given being served.
- That those times are no later than they need be, that the lists have nothing more and are in order,
  each listed cache's name, and the report's other fields are only tested.

**Checked at each save, and not proved as a rule:** that only editors publish, withdraw, clear or
remove a cache, that one save clears only one cache, of one change's or one release's old versions,
that a release is fixed once any part is due, and that it has one part in each of its forms and is
within its limits.

**Only tested:** sign-in, that valid uploads, changes, releases, withdrawals and clearings of a
release are accepted, that a change or a release has the versions and the time that were asked for,
that a withdrawal stops no other files than those it names, which refusal a request gets, that a
query is refused, the list of releases, and that no reply to an outsider depends on a draft or on
what a pending change will publish. The tests compare the server with a plain model, and try
crashes, a bad disk and races.

That the limits all hold at once is only tested too, and so is that removed caches don't make a form
grow, and that a full store can save a change that's due, report on it, clear it and withdraw a
form. The padding's size comes from measuring the store. Its refill is only tested at startup.

The scripts in test/ run the built server on full forms, the largest release, a full store and data
that's over the limits, send it slow downloads and bursts of them, replace a file while a cache keeps
asking for it, and kill it while it schedules a release. slow/any_spread.py, which takes some minutes
and isn't part of the gate, spreads a full form's versions over its files in drawn ways.
