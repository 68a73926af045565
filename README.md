# When Old Forms Stop Circulating

When an agency changes a form, outside caches may go on handing out the old one. This is an HTTP
download service that tells each downloader how long a copy may be reused, and remembers that
*promise*. So it can tell editors when a new version will have reached everyone, and in an emergency,
which caches they have to clear by hand.

A *form* is a group of files: the form itself and its instruction sheets. Editors upload drafts, and
schedule a *change* that serves some of them from one moment on. As that moment approaches, all of the
form's files are sent with shorter reuse periods. A *withdrawal* is a change that stops serving files
at once.

A *release* changes several forms at one moment, and its change in each is called a *part*. A sheet
that many forms share can be a form of its own. It isn't linked to them, so an editor lists the forms
that have to change with it in each release.

## Try it
Build the server, and start it with a token for one editor.

```sh
stet build
EDITOR_TOKENS=ann:[REDACTED] tmp/main
```

In another shell, publish a form and its sheet, which may be reused for an hour.

```sh
api() { curl -sS -w '\n' -H 'Authorization: Bearer [REDACTED]' "127.0.0.1:8080$@"; }
field() { grep -o "\"$1\":\"[^\"]*" | head -n 1 | cut -d'"' -f4; }
upload() { api /forms/w4/files/$1 -H 'Content-Type: text/plain' --data-binary "$2" | field id; }

api /forms/w4 -X PUT --json '{"reuse_seconds": 3600}'
form=$(upload form.txt 'This year')
sheet=$(upload sheet.txt 'How to fill it in')
api /forms/w4/changes --json "{\"versions\": [\"$form\", \"$sheet\"]}"
```

The last reply is the change's report. Its `status` is already `complete`, since nobody has an older
copy. Now register a cache, and download the form as that cache would.

```sh
key=$(api /caches --json '{"name": "edge", "how_to_clear": "Call the CDN desk"}' | field key)
curl -si -w '\n' -H "X-Cache-Key: $key" 127.0.0.1:8080/files/w4/form.txt
```

It gets `This year`, with `cdn-cache-control: public, max-age=3600, must-revalidate`. Next, schedule
a replacement without giving a time.

```sh
api /forms/w4/changes --json "{\"versions\": [\"$(upload form.txt 'Next year')\"]}"
```

This report says `scheduled`. Its `at` and its `reaches_everyone_at` are both an hour after that
download, when the cache's copy runs out, and no later download is given a period that goes past them.

Suppose that this year's form turns out to be wrong. Withdraw it, and read the report.

```sh
id=$(api /forms/w4/withdrawals --json '{"reason": "A misprint"}' | field id)
api /forms/w4/changes/$id
```

Downloads now get 410. The report tells you which cache to clear, and warns that the replacement is
still to come. These are its main fields, though your times and ids will differ:

```json
{
  "status": "old_copies_remain",
  "at": "2027-01-09T19:32:33.851Z",
  "reaches_everyone_at": "2027-01-09T20:32:32.000Z",
  "caches_to_clear": [{"name": "edge", "how_to_clear": "Call the CDN desk",
    "paths": ["/files/w4/form.txt"], "valid_until": "2027-01-09T20:32:32.000Z"}],
  "later_changes": [{"id": "0664a822…", "at": "2027-01-09T20:32:32.000Z", "files": ["form.txt"]}]
}
```

Once you've had that cache cleared, say so. The report then says `complete`, and lists no cache.

```sh
api /forms/w4/changes/$id/clearings --json '{"cache": "edge"}'
```

## Before you rely on it
`EDITOR_TOKENS` lists `name:token` pairs, with commas between them. `HOST`, `PORT` and `DATA` default
to 127.0.0.1, 8080 and data/, and `HOSTS` lists the names that the server answers to. Give it at least
1 GiB of memory.

A report can only be as good as what the service knows:
- It trusts HTTP's rules and the machine's clock. It makes no allowance for a cache that serves stale
  copies or miscounts their age, or for a clock that's wrong.
- Those behind a registered cache are told to ask it each time. But a second CDN there would read
  `CDN-Cache-Control` too, and has to be cleared with it.
- A key is taken as proof of who holds a copy, even after that key is replaced. So copies fetched with
  a stolen key count as cleared with that cache, and a report can say `complete` while they're valid.
- Only promises count as circulation, so a download that's under way may still deliver a version
  after it's been declared out.

Editors should know these things too:
- An upload is kept as it was sent, even if it's multipart or compressed. Send the file's own bytes,
  as `curl --data-binary` does and `curl -F` doesn't.
- A withdrawal or a correction leaves pending changes in place, since one may be due by law. Its
  report warns of those that will replace its files. But withdrawing a whole form doesn't warn of a
  pending change that only adds a file with a new name.
- A correction with no time gets 409 `same_time` once a copy's period has been cut short for a pending
  change of that file. Give it a time, or `immediately`.
- A cache can be removed while it may hold a copy, but it can't be cleared after that. A report then
  waits for its copies to run out, which can take a year. To retire a cache, replace its key and tell
  nobody the new one, wait until its copies have run out, and then remove it.
- On a full disk, a withdrawal is refused with 507, and its files are still sent until you make room
  and withdraw them again. Recording a clearing or removing a cache may get 507 too.

## Routes
Anyone may `GET` or `HEAD` `/files/:form/:file`, which is 410 while the file is withdrawn. A
registered cache sends its key in `X-Cache-Key`, and reads its period from `CDN-Cache-Control`. If the
file is replaced before that reply begins, the cache gets the new version, and if the reply has begun,
it's cut off. `/healthz` is public too. The rest are for editors:

| Route | What it does |
|-|-|
| `PUT /forms/:form`, `GET /forms` | Sets a form's `reuse_seconds`, or lists the forms |
| `POST /forms/:form/files/:file` | Uploads the body as a draft |
| `GET /forms/:form/versions`, `…/:id`, `…/:id/content` | Shows each version's `stage`, `valid_until` and `is_out_of_circulation`, or its bytes |
| `POST /forms/:form/changes` | Schedules the drafts in `versions`, `at` a time or `immediately`. With neither, it's for when the last old copy expires |
| `PATCH`, `DELETE /forms/:form/changes/:id` | Moves a pending change in the same way, or cancels it |
| `POST /forms/:form/withdrawals` | Stops serving the `files`, or else all of them, for a `reason`. That's a change too |
| `GET /forms/:form/changes`, `…/:id` | Lists the changes, or reports on one |
| `POST /forms/:form/changes/:id/clearings` | Records that a `cache` has been cleared of the change's old versions |
| `POST /releases` | Schedules `forms`, each a `form` and its `versions`, for one time, which is given as for a change |
| `POST /withdrawals` | Withdraws `forms`, each a `form` and any `files`, for a `reason`. That's a release too |
| `PATCH`, `DELETE /releases/:id` | Moves or cancels every part of a pending release. A part's own route refuses with `in_release` |
| `PUT`, `DELETE /releases/:id/forms/:form` | Adds that form's part or replaces its `versions`, or cancels it unless it's the last |
| `GET /releases`, `…/:id` | Lists the releases, or reports on one |
| `POST /releases/:id/clearings` | Records that a `cache` has been cleared of every part's old versions |
| `POST /caches`, `GET /caches` | Registers a `name` and `how_to_clear`, and shows its `key` once, or lists the caches |
| `PUT /caches/:cache`, `POST /caches/:cache/key` | Changes `how_to_clear`, or replaces the key |
| `DELETE /caches/:cache` | Removes the cache. Its key stops working, and its name and its place are free |

A `POST`, `PUT`, `PATCH` or `DELETE` takes its options in the body. With a query it gets 400
`unknown_name`, as for a misspelled field, and changes nothing. A bare `?` is no query. A time needs
an offset or a `Z`, as in `2099-01-01T00:00:00Z`. The lists of forms, versions, changes and releases
take `limit`, and `from`, which is the last page's `next`.

A change's report has these fields:

| Field | What it says |
|-|-|
| `status` | `scheduled`, `old_copies_remain` or `complete` |
| `reaches_everyone_at` | The latest moment that an old copy may still be valid |
| `caches_to_clear` | Once the change has taken effect, each registered cache that may hold an old copy, and its `paths` |
| `public_copies_valid_until` | The end of the promises that no clearing reaches, if there were any. Those are the public's, and a removed cache's until they run out |
| `later_changes` | The `id`, `at` and `files` of each pending change that will replace any of its files afterward, earliest first. One of those would undo a withdrawal or a correction |

A release's report has those five fields for all its parts together, with each cache once and each
later change's `form`, and it lists the `parts`. A part has its `release` wherever it's shown. A
request about a release is all or nothing. If a part is refused, the message begins with its form's
name.

## Limits
A file may be 50 MiB, and a reuse period a year. A form may have 2,000 versions and 100 pending
changes, and there may be 100 caches. Those limits all hold at once. Data that's already over them is
kept, and can't grow further past them, though a form with millions of promises may be too large to
change. A request about a full form or release takes up to about 200 MiB on top of the stored data.

A release may have 500 forms and 1,000 files. With the longest names, 100 caches and 2,000 old
versions, a request about one takes about a second. With a longer history it may be refused, and then
changes nothing:
- A clearing may get 413 from about 5,500 old versions that 100 caches have fetched, since one save
  may write 64 MiB. Clear its parts one by one.
- A request is stopped after 10 s of work, and other saves wait for it until then. It takes about 1 s
  for each 12,000 of its forms' versions that 100 caches have fetched, so expect that at about
  100,000 of them. Expect it too if over 50,000 changes have fallen due since their forms were last
  asked about. Listing each form's changes applies those.
- One that needs more than 1 GiB, or than the server has left, is stopped too. If that happens during
  its save, the reply is a 500 that says to check whether it was done.

### A full store
The store is full once its data takes three quarters of the memory limit, `STET_MEMORY`. Adding to it
then gets 507, and a download whose promise can't be saved is sent with `no-store`.

The server keeps padding in memory for the work that can't wait. So each form can still be withdrawn
once, alone or with others, whatever the reason and however many files it has. That takes 4 KB for the
form, and 384 bytes for each version. Changes also still take effect on time, and can be reported on
and cleared. That takes 768 bytes for each of a pending change's files and 128 for each of their
versions, and at least 2 KB. These limits are left:
- The request itself has to fit, and a full store gives one about 1/72 of the limit. At 1 GiB that's
  enough for 2,000 files with the longest names and 5 caches, for 100 files that 100 caches hold, or
  for 500 forms that none holds. It may not be for 200 files that 100 caches hold. A request that
  doesn't fit gets 507, 503 or a 500 that says to check. Then raise the limit, or withdraw fewer
  forms at a time.
- A form's second withdrawal may get 507, alone or with others, if it saves over about 1 KB, as a long
  reason or more than a few files do. The form gets its padding back within a minute of there being
  room.
- A withdrawal of several forms is still a release, of at most 500 forms and 1,000 files.
- Moving a large change may get 507.
- A change that's too large for a request to save is still served on time, and its form's files are
  sent with `no-store` until it has been saved.
- Each download that's under way takes about 60 KB, so give a full store 512 MiB or more for 400 at
  once.
- Earlier versions of this program kept less padding. The rest is set aside just after this one
  starts, which takes room, and until then a withdrawal or a clearing may get 507. So if the store is
  nearly full, raise the limit before you upgrade.

## What's proved, and what's only tested
The service's three main rules are proved, for every input:
- Once a change is scheduled, no new promise about that form's files extends beyond it.
- A download is only granted a period once a promise that covers it has been saved, even if it turns
  out to confirm an unchanged copy.
- A version is never declared out of circulation while it's served, or while an uncleared promise
  about it remains.

The proofs take the store's word for its tables, and say nothing of a request that panics. They know
of copies only through saved promises and recorded clearings. So if a download reached a cache after
it was cleared by hand, a report could say `complete` while that copy was valid.

### Stored data
No route can break these rules. That's proved, and each save checks them again.
- A version stays as it was uploaded. Once it's served it never becomes a draft, and once it's
  replaced or withdrawn it stays that way.
- A new promise is only saved for a version that's being served. It's never dropped or shortened,
  except by clearing a registered cache of an ended version. Removed caches' promises may be merged
  into one that lasts as long.
- A change never takes effect early, publishes all its versions when it does, and is fixed from then
  on. Every part has its release's time.
- A withdrawal leaves none of its files being served to new downloads.
- No cache is added past the 100th, and no version past a form's 2,000th.

It's also proved that a version only starts or stops being served through a change, which notes every
old version that a cache may still hold.

Some rules are checked at each save, but aren't proved. Only editors publish, withdraw, clear or
remove anything. One save clears only one cache, for one change or release. A release has one part in
each of its forms, is within its limits, and is fixed once any part is due.

### Downloads
It's proved that a download is offered the version from the last change that's due to replace its
file, or else the one that's being served, and that the seconds worked out for it don't outlast its
promise. No reply about a version begins unless the latest check passed, and that check stops a copy
that a registered cache may keep once its version has ended or its replacement is due. That a due
change's version is scheduled, and is of the right file, is checked on every call.

The sending itself is only tested. That covers the bytes and the headers, which cache is asking, and
that the check and the period use the right version and the present time. It also covers cutting off
a download that's under way, and that a replacement leads to the new version and never to a 410.

### Reports
It's proved that a report is only made once the changes that are due have taken effect, though a full
disk may keep that from being saved. A change's report is proved to have exactly the right old
versions, `status`, `reaches_everyone_at` and `public_copies_valid_until`, and to list just the right
caches and later changes, with none of their paths or files left out. The reply to a form's withdrawal
accounts for every version that its files have ever been served as.

A release's report is proved to have the right `status`, times that are never too early, and lists
that leave out no later change, and no cache or path of a part that has taken effect. That it says no
more than it should, its order and its other fields are only tested. For either report, so are the
JSON, the spelling of a path, `how_to_clear`, and that nothing is listed twice or needlessly.

### Withdrawing, clearing and removing
It's proved that a withdrawal, of one form or of several, stops every file that it was given. That it
stops no others is only tested.

It's proved that a clearing ends the named cache's promises about the old versions of that change or
release, that it touches no other promise, and that no other route clears one. Once a change has taken
effect, its clearing is accepted for any registered cache, if it can be saved.

It's proved that removing a cache changes no other cache and no promise. It's only tested that the
route removes the one that was named and does nothing else, that its key is then refused even after a
crash, and that a new cache with its name takes over none of its promises.

### Everything else is only tested
That includes signing in, and that no reply to an outsider depends on a draft or on what a pending
change will publish. It includes that valid requests are accepted, with the versions and the time that
were asked for, and which refusal the others get. It also includes that the limits all hold at once,
and that a full store can save a change that's due, report on it, clear it and withdraw a form. The
padding's size comes from measuring the store, and its refill is only tested at startup.

## Working on it
NOTES.md has the rules that the program has to follow. Before a change lands, run:

    stet prove --thorough
    stet test --thorough --scripts

| To find | Look in src/ at |
|-|-|
| The stored types, their lookups, and the rules for every save | state.stet and state/ |
| A version's stages and promises | circulation.stet |
| The editors' routes | forms.stet, versions.stet, changes.stet, releases.stet and caches.stet |
| What those do | schedule.stet, withdrawals.stet, clearings.stet and release_schedule.stet |
| Reports | reports.stet and release_reports.stet |
| A download | downloads.stet, whose first lines say where it goes next |
| The padding for a full store | spare_room.stet |

The .tests files run the server on a simulated network, disk and clock, with the helpers in
scenes.tests. They compare it with a plain model, and try crashes, a bad disk and races. Each script
in test/ runs the built server, at its limits, on a full store, on old data or under load, with the
helpers in test/helpers/. slow/any_spread.py takes some minutes, so it's only run by hand.
