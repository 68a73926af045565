# Notes

## Open questions
1. **What ties a form to its instruction sheets?** The spec says only that they're coordinated. Here
   a form is a group of files. A change replaces any of them at one moment, and shortens the reuse
   of all of them. Forms that share a sheet have to go in one group.
2. **May a change be scheduled before the promises already made run out?** Here it may, and the
   editor is told when it will really have reached everyone. Until then someone may hold a new form
   with an old sheet. A change that's given no time avoids that for the files that it replaces. It
   doesn't wait for old copies of a sheet that an earlier change replaced.
3. **Does clearing a registered cache cover the copies that it has handed on?** It couldn't, so a
   registered cache is allowed to reuse its copy, and those behind it are told to ask each time.
   That takes a cache that reads `CDN-Cache-Control`. Another CDN behind it would read that header
   too, and has to be cleared with it.
4. **How long is a cache trusted to take?** No allowance is added for a cache that breaks HTTP's
   rules, as by counting a copy's age from the end of a slow download, or serving it stale. The
   machine's clock is trusted too, except that setting it back never undoes a change that has been
   saved as having taken effect. One that falls due while the store is full is served but can't be
   saved, so that one could be undone.
6. **Should a withdrawal hold back the file's pending changes?** Here it leaves them in place, and
   its reply doesn't mention them. So next year's form still goes out on time, even if it has the
   same misprint, and replaces any correction that was published meanwhile.
7. **Must a withdrawal work when the disk has no room at all?** It works when memory is full. But if
   it can't be saved, it gets 507 and the file is still sent, with `no-store`. A report gets 507 too
   while a change is due. Stopping the file without saving that would only last until a restart.
8. **Is a cache's key proof enough of who holds a copy?** Here it is, so a stolen key's copies count
   as cleared with that cache, and a report can say `complete` while they're valid. The alternative
   is that replacing a key turns its promises into public ones, which no clearing ends.
9. **Does a download that's under way count as circulation?** Here only promises do. So a public
   download of a replaced version may finish after that's been declared out. And a download that's
   cut off still delivers what's already on its way, which can be all of a file under about 300 KB.
10. **Will a file be replaced thousands of times within one reuse period?** Each change keeps its own
    list of old versions, so 10,000 such changes take about 1.5 GB. Working the lists out for each
    report would save that.

## What must always hold
1. Once a change is scheduled, no new reuse period for that form or its sheets extends beyond it.
2. Every reuse period that a downloader is told of has been saved first. Confirming that a copy is
   unchanged counts as one.
3. A promise is never forgotten or shortened. It runs out, or an editor clears the registered cache
   that holds it. A clearing ends only the named cache's promises about that change's old versions.
4. A version is never declared out of circulation while it's served, or while an uncleared promise
   remains.
5. A version that has been replaced or withdrawn is never served or promised again.
6. A form and the sheets that are scheduled with it change at the same moment.
7. Only editors publish, withdraw or clear anything.
8. A change takes effect no sooner than its time, and before any later download or report. From then
   on it's fixed, and its report leaves out no old copy that may still be valid.
9. A withdrawal leaves none of its files being served.
10. A version keeps the file name and the bytes that it was uploaded with.
11. Only editors can see a draft, or what a pending change will publish. Shorter periods do show
    everyone when a change is coming.
12. Within the limits, a form is never too large to be downloaded, changed on time, withdrawn,
    reported on or cleared. No cache or version is added past its limit.

## Other rules that a user would notice
- A promise is saved rounded up to a whole second, unless a change comes first. The period that's
  sent is rounded down, so it's 0 in the last second before a change.
- A HEAD, a range and a request that ends in 412 or 416 each count as a promise too.
- Lowering a form's `reuse_seconds`, or moving or canceling a change, affects only later promises.
- A change's old versions include earlier ones of the same files that a cache may still hold.
- Two changes can't replace the same file at the same moment.
- A withdrawn file comes back with its next version.
- A version that has ended can't be scheduled again. To go back to it, upload it again.
- A clearing is the editor's word, and counts from when it's recorded. It's refused until the change
  has taken effect.
- A registered cache that asks by any other address than the file's plain path, as with a query, is
  told not to keep the copy. A key that isn't known gets 403.
- A promise belongs to the cache whose key was sent. A cache can be given a new key, but is never
  removed.
- A download that's under way is cut off if its file is withdrawn. One that a registered cache may
  keep is also cut off once its version has been replaced, so that it can't refill the cache after a
  clearing.
- If the store is full or too busy to save a promise, the file is sent with `no-store`. So is every
  refusal.
- A range is only sent with `If-Range`. Copies are confirmed by their `ETag`, and never by date.
- A request that's marked as a prefetch gets 403, since a download saves a promise.
- Files are sent as attachments, and HTML or scripts as plain text.
- Every editor may do everything. Nothing that was uploaded is ever deleted.
