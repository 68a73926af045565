# Reviews

## 2027-01-09, of 669ca47
I ran the built server on real sockets, and found two bugs.

### 1. A cache is refilled after a scheduled change, and the report says `complete`
**Input.** A form with `reuse_seconds` 3600 serves a file of 20 MiB.
1. The registered cache east begins to download it, is told `max-age=3600`, and reads slowly.
2. An editor schedules a new version for 2 s later. Nobody asks about the form after that.
3. 2 s after the change's time, when the editor would clear east by hand, east has read 1 MB. It then
   reads on.
4. The editor records the clearing of east.

**Right answer.** The download is cut off. NOTES.md: one that a registered cache may keep is "cut off
once its version has been replaced, so that it can't refill the cache after a clearing".

**What it did.** East got all 20,971,520 bytes of the old version, good for an hour, and the clearing's
report was `complete`, with no cache to clear. With one `GET` of the report at step 3, the same
download was cut off at 1.4 MB.

### 2. A full store refuses a form's first withdrawal, and its files are still served
**Input.** `STET_MEMORY=1G`. A new form has a name of 100 bytes, and 600 drafts, each of another file
with a name of 100 bytes. No cache has fetched any.
1. Schedule all 600 as one change, for a minute ahead.
2. Fill the store as test/full_store.py does, until adding a form gets 507.
3. Once the change is due, `POST /forms/:form/withdrawals` with a reason of 2,000 bytes.

**Right answer.** 201, and each file is then 410. Rule 21 and TICKET.md promise each form's first
withdrawal, "whatever its reason and however many files it has". None of README.md's limits applies:
it's the same at `STET_MEMORY=3G`, and the same form gets 201 if it was published before step 2.

**What it did.** 507 `memory` at each try, also through `POST /withdrawals`, and the file that I
fetched was still 200. Withdrawing one file got 201, and the rest then still got 507. It also failed
with 800 and 2,000 such files, the latter even with a reason of 10 bytes. It worked with 500 and 1,000,
and with 2,000 when the names had 90 bytes.

### For the owner to decide
I saw each of these. The notes name them, or nearly do.
- On a full store, once a change of 50 files is due, its report, its clearings and the form's lists of
  changes and versions get 507. The new files are served, but editors can't learn which caches to
  clear. NOTES.md only says so of a full disk.
- A form's second withdrawal on a full store may get 507. So an editor who withdraws a few files
  first may then be unable to withdraw the rest.
- Removing a cache that holds a copy gets 204 with no warning, and can't be undone. With the longest
  reuse period, the withdrawal's report then stays open for a year (NOTES.md's open question).
- A pending change brings a withdrawn file back. Only `later_changes` warns of it.
- After a stolen key is replaced, clearing that cache still counts the thief's copies as gone, and the
  report says `complete`.

### What else I tried, and found right
- Conditional requests, 300 drawn ranges, odd paths, keys, media types and times, misspelled fields,
  repeats with an idempotency key, and an upload and a download that each took 105 s.
- Six downloaders and two editors at once, through 25 kills. In 169,000 downloads no period was
  forgotten or ran past a scheduled release, and no release that had been acknowledged was lost.
- A second server on the same data, and a journal that's cut short. It refuses to start on either.
- On a full store at 1 GiB: each size of withdrawal that README.md says fits, downloads with a change
  of 1,000 files due, a 50 MiB download, a clearing, moving and canceling a change, replacing a key
  and removing a cache. 200 files that 100 caches hold fit too, with short names, though README.md
  says that they don't.

I didn't try a full disk, or a clock that's set back.

## 2027-01-09, of 0838682
The code is the same, so the two bugs above are still open. I looked where that review didn't, and found
one more.

### 3. On a full store, a due change stalls every form's downloads, and some are refused
**Input.** `STET_MEMORY=1G`. The form w serves 1,000 files, which 100 caches have fetched. Another form
serves one file.
1. Schedule new versions of all 1,000 as one change, for 70 s ahead.
2. Fill the store as test/full_store.py does. Then withdraw a filler 5,000 times with a reason of 400
   bytes. Without that, the store is so near the line that the change is sometimes saved after all.
3. Once the change is due, 400 people download one of w's files at once, with no key.
4. 0.3 s later, someone downloads the other form's file.

**Right answer.** All get 200 within a second or so. NOTES.md: "If the store is full or too busy to save
a promise, the file is sent with `no-store`", and by rule 12 a form within the limits is never too large
to be downloaded. The same burst took 0.01 s on that store before the change was due, and 0.23 s when
the change fell due on a store with room.

**What it did.** The burst took 19 to 28 s, and so did the other form's download. In each of three
bursts 13 to 21 people got no file, but 507 `memory`, or once 500 `unsure`. Of 800 at once, 505 got 507.
Each later burst is as slow. Editors' withdrawals of other forms weren't held up.
- With names of 100 bytes, 10 of just 50 downloads at once got 507 or 500.
- At `STET_MEMORY=3G` none was refused, but the other form's download waited 33 s behind 400, and 69 s
  behind 800.
- With one cache, it waited 7 s behind 400. With 50 files and 5 caches it didn't wait.
- A milder stall needs no full store. If the change is due and nobody has asked about w yet, a
  stranger's 400 requests for a file that w doesn't have hold up the other form for 4 s, each time.

### For the owner to decide
I saw each of these.
- Withdrawing a whole form doesn't warn of a pending change that adds a file with a new name. The report
  was `complete` with no `later_changes`, and 2 s later the form was serving that file.
- A query on an editor's `POST` is ignored, though a misspelled field is refused. So
  `…/withdrawals?files=a.pdf` withdrew every file, and `…/changes?at=2099-01-01T00:00:00Z` published a
  new file at once. Neither can be undone.
- An upload is kept as it was sent, whatever its headers say. One made with `curl -F` gets 201 and is
  served with its multipart wrapping, and one with `Content-Encoding: gzip` is served as a PDF that's
  still compressed.
- A correction with no time gets 409 `same_time` once a copy's period has been cut short for a pending
  change of that file, though the editor named no time.
- On a full store at 1 GiB, putting off the change in bug 3 gets 507, though it can be canceled. One of
  500 files could be moved.
- With a full disk, removing a cache gets 507 and its key still works. NOTES.md only names withdrawals
  and reports.
- After upgrading a full store from 006d0ec, the first withdrawal of a form with 50 files gets 507.
  README.md warns of that, but the server starts all the same.

### What else I tried, and found right
- A full disk, failed syncs and a sync that took 40 s, all injected into the built server's system
  calls. No period was given unsaved, and no withdrawal seemed to work that hadn't. A change that was
  canceled or moved just before its time, during a slow save, was never served.
- The server's clock set back, with a release half applied, and then a withdrawal, a restart and a
  clearing. A year's promise ran out on time.
- Data written by the builds of 46d47a4 and 006d0ec gave the same reports and lists after the upgrade,
  in pages of 1, 3 and 200. Its caches could be removed and registered again.
- On a full store with no change due: withdrawing, reporting on and clearing 40 forms of 3 to 2,000
  files, and withdrawing 4,000 small forms, 16 at a time.
- 120 uploads of 50 MiB, 16 at a time, of which 3 got 503. The rest came back byte for byte. Uploads
  that were cut short left no draft.
- 300 keys, each refused as soon as it was removed or replaced. Browsers' cross-site headers, cookies
  and stray credentials on a download. Stalled downloads over HTTP/1.0 and of a range were cut off by a
  withdrawal, at about 390 KB.

I didn't try a backup and its restore, or a real CDN.
