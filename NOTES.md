# Notes

## Open questions
None.

## What must always hold
1. Once a change is scheduled, no new reuse period for that form or its sheets extends beyond it.
2. Every reuse period that a downloader is told of has been saved first. Confirming that a copy is
   unchanged counts as one.
3. A promise is never forgotten or shortened. It runs out, or an editor clears the registered cache
   that holds it. A clearing ends only the named cache's promises about the old versions of that
   change, or of that release's parts.
4. A version is never declared out of circulation while it's served, or while an uncleared promise
   about it remains. Nor is a release complete while one about its old versions remains.
5. A report leaves out no old copy that may still be valid, and no pending change that will later
   replace one of its files.
6. A change takes effect no sooner than its time, and before any later download or report. From then
   on it's fixed.
7. What's scheduled together changes at the same moment or not at all, even across a crash. That goes
   for a form and its sheets, and for a release's forms. Once any part has taken effect, the release
   keeps its time and its parts.
8. A version that has been replaced or withdrawn is never served or promised again. From a
   replacement's time on, whether or not anyone asks about the form, not even a download that's under
   way refills a registered cache with the old version, or confirms its copy.
9. A version keeps the file name and the bytes that it was uploaded with, and no reply mixes two
   versions, in its bytes or its headers.
10. A withdrawal leaves none of its files being served. One that can't be saved is refused, and never
    seems to have worked.
11. A download gets 410 only if its file has been withdrawn. A replacement never causes one.
12. Only editors publish, withdraw or clear anything, or remove a cache. Only they can see a draft, or
    what a pending change will publish, though shorter periods show everyone when one is coming.
13. A removed cache's key never works again, even after a crash. Removing it changes nothing for any
    other cache, and ends none of its promises. Nor does clearing a new cache that has its name.
14. An editor's request to change something is refused whole if it has a query.
15. No cache or version is added past its limit, and a release has one part in each of 1 to 500 forms,
    and at most 1,000 files. That size works with the longest names, 100 caches and 2,000 old versions.
    A request about a release that's refused changes nothing.
16. Within the limits, neither a form's size, nor a release, nor a change that falls due keeps any form
    from being downloaded, changed on time, or withdrawn, reported on or cleared by itself. That holds
    on a full store too, if the request fits. There each form is sure of one withdrawal, alone or with
    others, whatever its reason and its files, and no report, list or clearing uses that up.

## Other rules that a user would notice
### Changes
- A change may be scheduled before the promises already made run out. Until it has reached everyone,
  someone may hold a new form with an old sheet.
- A change with no time waits only for copies of the files that it replaces, and not for those of a
  sheet that an earlier change replaced.
- Two changes can't replace the same file at the same moment.
- A version that has ended can't be scheduled again. To go back to it, upload it again. A withdrawn
  file comes back with its next version.
- A change's old versions include earlier ones of the same files that a cache may still hold. Each
  change keeps its own list, so replacing a file 2,000 times within one reuse period takes about 100 MB.
- A clearing is the editor's word, and counts from when it's recorded. It's refused until the change
  has taken effect.
- A withdrawal only spends its form's padding if the store would otherwise refuse it. A pending change
  keeps its own until it takes effect or is canceled.
- Every editor may do everything. Nothing that was uploaded is ever deleted.

### Releases
- A request about a release is checked for an empty list or a repeated form, then for its size, and
  then part by part. When a release is moved, its parts are tried in the order of their forms' names.
- A part's own route says `in_release` even once it has taken effect. The release's routes say 404
  for an unknown part before `too_late`, and `too_late` before `last_part`.
- A withdrawal of several forms counts each file once toward the 1,000. For a form with no `files`,
  that's every file it has published, even one that's already withdrawn.

### Promises
- A promise is saved rounded up to a whole second, unless a change comes first. The period that's
  sent is rounded down, so it's 0 in the last second before a change.
- A HEAD, a range and a request that ends in 412 or 416 each count as a promise too. So a request
  that's marked as a prefetch gets 403.
- Lowering a form's `reuse_seconds`, or moving or canceling a change, affects only later promises.
- A registered cache that asks by any other address than the file's plain path, as with a query, is
  told not to keep the copy. A key that's empty or unknown gets 403. A download with no key is the
  public's, whatever its `Authorization` says.
- A download whose key was accepted just before its cache was removed still finishes, unless it has to
  start over, and its promise counts.
- If the store is too busy to save a promise, the file is sent with `no-store`. So is every refusal.
- While a change is due and unsaved, none of its form's files is promised. The first download of one
  tries to save it, and that form's others wait for the outcome. After a failure none tries again for
  10 s. A 404 or a 410 saves nothing.

### Downloads
- Files are sent as attachments, and HTML or scripts as plain text.
- A range is only sent with `If-Range`. Copies are confirmed by their `ETag`, and never by date.
- Any download that's under way is stopped if its file is withdrawn. A replacement only stops one
  that a registered cache may keep, and a pending or canceled change stops none.
- A download that's stopped after its reply has begun is cut off. It still delivers what's already on
  its way, which can be all of a file under about 300 KB.
- One that's stopped before then gets 410 after a withdrawal. After a replacement it starts over as if
  it had just asked, even if it was to be a 304, 412 or 416. Its key is checked again, and its promise
  about the old version stands. So it waits for as long as its file is replaced faster than a promise
  can be saved.

### The clock
- If a change's time has a fraction of a millisecond, downloads go by that, but an editor's request
  only sees the change as due from the next whole one.
- Setting the clock back never undoes a change that has been saved as having taken effect, and every
  pending change counts as later than that one, even if it has an earlier time.
- A change that's due and can't be saved, as on a full disk, is still served and reported on, since
  editors need to know which caches to clear. If the clock is set back before there's room, the old
  version is served again until the change's time, though a report may have said `complete`.
- Each part is saved as having taken effect when its form or its release is next asked about, which
  the list of releases doesn't do. If the clock is set back before they all have been, the rest wait
  for the release's time again. Until then it's `old_copies_remain`, can't be edited, and can only be
  cleared part by part.
