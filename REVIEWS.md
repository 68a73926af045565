# Reviews

## 2027-01-09, of 669ca47
I ran the built server on real sockets, and found two bugs.

### 1. A cache is refilled after a scheduled change, and the report says `complete`
**Input.** A form with `reuse_seconds` 3600 serves a file of 20 MiB.
1. The registered cache east begins to download it, is told `max-age=3600`, and reads slowly.
2. An editor schedules a new version for 2 s later. Nobody asks about the form after that.
3. 2 s after the change's time, when the editor would clear east by hand, east has read 1 MB. It then
   reads on.
4. The editor records the clearing of east.

**Right answer.** The download is cut off. NOTES.md: one that a registered cache may keep is "cut off
once its version has been replaced, so that it can't refill the cache after a clearing".

**What it did.** East got all 20,971,520 bytes of the old version, good for an hour, and the clearing's
report was `complete`, with no cache to clear. With one `GET` of the report at step 3, the same
download was cut off at 1.4 MB.

### 2. A full store refuses a form's first withdrawal, and its files are still served
**Input.** `STET_MEMORY=1G`. A new form has a name of 100 bytes, and 600 drafts, each of another file
with a name of 100 bytes. No cache has fetched any.
1. Schedule all 600 as one change, for a minute ahead.
2. Fill the store as test/full_store.py does, until adding a form gets 507.
3. Once the change is due, `POST /forms/:form/withdrawals` with a reason of 2,000 bytes.

**Right answer.** 201, and each file is then 410. Rule 21 and TICKET.md promise each form's first
withdrawal, "whatever its reason and however many files it has". None of README.md's limits applies:
it's the same at `STET_MEMORY=3G`, and the same form gets 201 if it was published before step 2.

**What it did.** 507 `memory` at each try, also through `POST /withdrawals`, and the file that I
fetched was still 200. Withdrawing one file got 201, and the rest then still got 507. It also failed
with 800 and 2,000 such files, the latter even with a reason of 10 bytes. It worked with 500 and 1,000,
and with 2,000 when the names had 90 bytes.

### For the owner to decide
I saw each of these. The notes name them, or nearly do.
- On a full store, once a change of 50 files is due, its report, its clearings and the form's lists of
  changes and versions get 507. The new files are served, but editors can't learn which caches to
  clear. NOTES.md only says so of a full disk.
- A form's second withdrawal on a full store may get 507. So an editor who withdraws a few files
  first may then be unable to withdraw the rest.
- Removing a cache that holds a copy gets 204 with no warning, and can't be undone. With the longest
  reuse period, the withdrawal's report then stays open for a year (NOTES.md's open question).
- A pending change brings a withdrawn file back. Only `later_changes` warns of it.
- After a stolen key is replaced, clearing that cache still counts the thief's copies as gone, and the
  report says `complete`.

### What else I tried, and found right
- Conditional requests, 300 drawn ranges, odd paths, keys, media types and times, misspelled fields,
  repeats with an idempotency key, and an upload and a download that each took 105 s.
- Six downloaders and two editors at once, through 25 kills. In 169,000 downloads no period was
  forgotten or ran past a scheduled release, and no release that had been acknowledged was lost.
- A second server on the same data, and a journal that's cut short. It refuses to start on either.
- On a full store at 1 GiB: each size of withdrawal that README.md says fits, downloads with a change
  of 1,000 files due, a 50 MiB download, a clearing, moving and canceling a change, replacing a key
  and removing a cache. 200 files that 100 caches hold fit too, with short names, though README.md
  says that they don't.

I didn't try a full disk, or a clock that's set back.
