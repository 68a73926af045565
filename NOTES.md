# Notes

## Open questions
None.

## What must always hold
1. Once a change is scheduled, no new reuse period for that form or its sheets extends beyond it.
2. Every reuse period that a downloader is told of has been saved first. Confirming that a copy is
   unchanged counts as one.
3. A promise is never forgotten or shortened. It runs out, or an editor clears the registered cache
   that holds it. A clearing ends only the named cache's promises about the old versions of that
   change, or of that release's parts. Removing a cache ends none of its promises, and nor does
   clearing a new cache that has its name.
4. A version is never declared out of circulation while it's served, or while an uncleared promise
   remains.
5. A version that has been replaced or withdrawn is never served or promised again.
6. A form and the sheets that are scheduled with it change at the same moment.
7. Only editors publish, withdraw or clear anything.
8. A change takes effect no sooner than its time, and before any later download or report. From then
   on it's fixed, and its report leaves out no old copy that may still be valid.
9. A withdrawal leaves none of its files being served.
10. A version keeps the file name and the bytes that it was uploaded with.
11. Only editors can see a draft, or what a pending change will publish. Shorter periods do show
    everyone when a change is coming.
12. Within the limits, a form is never too large to be downloaded, changed on time, withdrawn,
    reported on or cleared. No cache or version is added past its limit.
13. A report leaves out no pending change that will later replace one of its files.
14. A withdrawal that can't be saved is refused, and never seems to have worked.
15. A release's forms all change at the same moment or not at all, even across a crash. Once any part
    has taken effect, the release keeps its time and its parts.
16. A release is never complete while an uncleared promise about its old versions remains.
17. No release keeps a form from being downloaded, changed on time, or withdrawn, reported on or
    cleared by itself.
18. A release has one part in each of 1 to 500 forms, and at most 1,000 files. That size works with
    the longest names, 100 caches and 2,000 old versions. A request that's refused changes nothing.
19. Only editors can remove a cache, and its key never works again, even after a crash.
20. Removing a cache changes nothing for any other cache.
21. A store that has used its share of memory can still withdraw each form once, alone or with
    others, whatever the reason and however many files it has. The request itself has to fit, and
    README.md gives the other limits.
22. Once a version has been replaced, no download that's under way goes on refilling a registered
    cache with it. That's from the replacement's time on, whether or not anyone asks about the form.
23. An editor's request to change something is refused whole if it has a query.
24. A change that falls due never keeps any form from being downloaded, reported on, cleared or
    withdrawn, even on a full store, if the request fits. A report, a list or a clearing doesn't use
    up the form's one withdrawal.
25. A download gets 410 only if its file has been withdrawn. A replacement never causes one.
26. No reply mixes two versions, in its bytes or its headers, and none refills a registered cache with
    a version that has been replaced. Confirming its copy counts as refilling it.

## Other rules that a user would notice
- A sheet that's kept as its own form isn't linked to the forms that use it. An editor lists the ones
  that have to change with it in each release.
- A request about a release is checked for an empty list or a repeated form, then for its size, and
  then part by part. When a release is moved, its parts are tried in the order of their forms' names.
- A part's own route says `in_release` even once it has taken effect. The release's routes say 404
  for an unknown part before `too_late`, and `too_late` before `last_part`.
- A withdrawal of several forms counts each file once toward the 1,000. For a form with no `files`,
  that's every file it has published, even one that's already withdrawn.
- Each part is saved as having taken effect when its form or its release is next asked about, which
  the list of releases doesn't do. If the clock is set back before they all have been, the rest wait
  for the release's time again. Until then it's `old_copies_remain`, can't be edited, and can only be
  cleared part by part.
- A change may be scheduled before the promises already made run out, and the editor is told when it
  will really have reached everyone. Until then someone may hold a new form with an old sheet.
- A change with no time waits only for copies of the files that it replaces, and not for those of a
  sheet that an earlier change replaced.
- A withdrawal or a correction leaves pending changes in place, since one may be due by law. Its
  report lists those that will replace its files in `later_changes`.
- Every pending change counts as later than one that has taken effect, even if the clock was set
  back and it has an earlier time.
- Setting the clock back never undoes a change that has been saved as having taken effect. One that
  can't be saved, as on a full disk, is still served and reported on, since editors need to know
  which caches to clear, and the clock is trusted. If it's set back before there's room, the old
  version is served again until the change's time, though a report may have said `complete`.
- For rule 21, each form keeps padding in memory, which grows with its versions. A withdrawal only
  spends it if the store would otherwise refuse. It's replaced within a minute of there being room.
- For rule 24, each pending change keeps padding of its own, until it takes effect or is canceled.
- With a disk that has no room at all, a withdrawal or a clearing gets 507.
- Replacing a cache's key doesn't turn the promises made under the old one into public ones.
- A download that's cut off still delivers what's already on its way, which can be all of a file
  under about 300 KB.
- Each change keeps its own list of old versions, so replacing a file 2,000 times within one reuse
  period takes about 100 MB for those lists.
- A promise is saved rounded up to a whole second, unless a change comes first. The period that's
  sent is rounded down, so it's 0 in the last second before a change.
- A HEAD, a range and a request that ends in 412 or 416 each count as a promise too.
- Lowering a form's `reuse_seconds`, or moving or canceling a change, affects only later promises.
- A change's old versions include earlier ones of the same files that a cache may still hold.
- Two changes can't replace the same file at the same moment.
- A withdrawn file comes back with its next version.
- A version that has ended can't be scheduled again. To go back to it, upload it again.
- A clearing is the editor's word, and counts from when it's recorded. It's refused until the change
  has taken effect.
- A registered cache that asks by any other address than the file's plain path, as with a query, is
  told not to keep the copy. A key that isn't known gets 403.
- A promise belongs to the cache whose key was sent. A download whose key was accepted just
  before its cache was removed still finishes, unless it has to start over, and its promise counts.
- While a removed cache's copy may be valid, it counts in `public_copies_valid_until`, since no
  clearing reaches it.
- Any download that's under way is stopped if its file is withdrawn. A replacement only stops one
  that a registered cache may keep, and a pending or canceled change stops none.
- A download that's stopped is cut off if its reply has begun. Otherwise a withdrawal gives it 410,
  and after a replacement it's answered as if it had just asked, even if it was to be a 304, 412 or
  416. Its key is checked again, and its promise about the old version stands.
- A download starts over as often as it's overtaken, so it waits for as long as its file is replaced
  faster than a promise can be saved.
- If a change's time has a fraction of a millisecond, downloads go by that, but an editor's request
  only sees the change as due from the next whole one.
- If the store is full or too busy to save a promise, the file is sent with `no-store`. So is every
  refusal.
- While a change is due and unsaved, none of its form's files is promised. The first download of one
  tries to save it, and that form's others wait for the outcome. After a failure they're sent with
  `no-store`, and none tries again for 10 s. A 404 or a 410 saves nothing.
- A range is only sent with `If-Range`. Copies are confirmed by their `ETag`, and never by date.
- A request that's marked as a prefetch gets 403, since a download saves a promise.
- Files are sent as attachments, and HTML or scripts as plain text.
- Every editor may do everything. Nothing that was uploaded is ever deleted.
