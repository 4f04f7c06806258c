# Reviews

## 2027-01-08, of 3847302
I ran the built program against the demo store, with faults added:

- 12,000 random trees, with pictures, `--branch` or `--inherit`, damaged images, lost requests and replies, and other runs of the program as colleagues between its requests. Each write, the report, the dry run and a second run were checked. They showed only what NOTES.md allows, and question 4 below.
- 32 approvals of different cards at once, which all finished in 22 s.
- Odd names of scenes and platforms, store addresses, tokens, options and PPM headers, and pictures behind a link or a named pipe.
- 8K pictures in P6 and P3 (up to 4 s), 2,000 small pictures (8 s and 900 MB), and a tree of 22,000 platforms (3 s).

The cases below use TICKET.md's tree, where `all` has an override to gray 10. `d=70` is a file `d.ppm` of gray 70.

### Bugs
**1. After a write is refused with 429, a colleague's approval is overwritten without warning, or a colleague is blamed for nothing.** In both cases, the store answers my `PUT` of `d`'s override with 429 all four times that it's sent, and colleagues get in before the last of those replies. STORE.md says that a 4xx other than 408 means that the write wasn't made, so NOTES.md's exceptions for a write with no clear reply don't apply.

- I run `--tolerance 1 water d=70`, and a colleague runs `water windows=71 d=70`.
  - Right: exit 1, naming `d`, which keeps gray 70 (rule 4). That's what happens if my write gets a 412 instead.
  - Seen: exit 0, with `shared d`, `removed override of d` and the removal of gray 70. `d` has gray 71, which doesn't match the picture that the colleague approved with no tolerance, and their image is deleted.
- I run `water d=70`, and a colleague runs `water m1=30` and then `water m1=31`.
  - Right: exit 0, with `d` at gray 70, since a change outside the approval doesn't compete. Again, that's what happens after a 412.
  - Seen: exit 1, with "a colleague changed d, so this approval stopped. Or else the store lost a write…". Nobody touched `d`, and no write was lost.

**2. A dry run gives up on a short outage (minor).** Run `--dry-run water d=20`. The store answers the first read of the scene, and then gives 503 for five seconds.

- Right: the report. NOTES.md says that a run gives up after ten tries, or about a minute, and that each failure to read the scene again is one try. Without `--dry-run`, the same run finishes in 5 s.
- Seen: exit 3 after 1.3 s, with "the store is unavailable: status 503", at its first failure to read the scene again.

### For the owner to decide
I saw each of these. The first two and the last are gaps that NOTES.md names.

1. **`--inherit` can discard a colleague's approval of the heir, and tell nobody.** `d` has no override. During my `--inherit d water`, a colleague runs `water windows=30 d=10`, and is told `kept d`. My run exits 0, and leaves `d` at gray 30. This is the open question in NOTES.md.
2. **Both cases of bug 1 also happen with 502 in place of 429.** There the write really is in doubt, and NOTES.md allows both. The first still loses a colleague's image without warning.
3. **A retired card can block its scene.** If the store drops `d` from the tree and keeps its override, approvals exit 3 with "it has an override for d, which isn't a platform", and so does `--inherit d`. STORE.md doesn't ask the store to remove such an override, and NOTES.md doesn't give this rule.
4. **One lost reply can make a run differ from its dry run, with no colleague and with `--revision`.** `d` has gray 21. A dry run of `--tolerance 2 --revision 0 water d=30 windows=20` has `windows` share gray 21. If the reply to the write of `d`'s override is lost, the real run adds gray 20 and deletes gray 21. Both are within tolerance. NOTES.md only promises that a run keeps to its first choice with `--branch`.
5. **Only the last `--branch` counts.** With `m1` and `m2` both at gray 20, `--branch mac --branch windows water` exits 0 and leaves `mac` untidied. Since `--inherit` may be repeated, a user may expect the same here.
6. **Two people who release the same card can conflict.** `d` has gray 20. If a colleague's `--inherit d water` finishes just before mine downloads its images, mine exits 1 with "a colleague changed d", though `d` is as I wanted it.
7. **One bad reply can crash a run.** A download with a Content-Length of 10^15 ends it with exit 102 and a stack trace, before any write.

## 2027-01-08, of f6f4e07
The code is the same as in the review above, so I looked where that didn't. I ran the built program against the demo store:

- 20,000 random runs in which platforms were added, moved or dropped between requests, among colleagues' changes and lost replies. They showed only bug 2 and question 1 below.
- 14,000 random trees of up to 28 platforms, each with a dry run and a second run, which always agreed. Those without `--branch` were compared with NOTES.md's order for choosing a reference. That holds if an image that the run has just chosen counts as one that the scene uses.
- A colleague's approval before the run's first request, images left by an interrupted run, SIGTERM and SIGHUP, and a full disk for the report.
- Kept-alive connections that the store closes, replies that come before a 4K upload ends, chunked, cut-off and redirected downloads, and `Retry-After`.
- Branches of 10,000 platforms, which took 12 s with an image for each card, and 40 s with two images and five lost replies.

The tree and the notation are as above.

### Bugs
**1. A colleague's approval during most of a large run is overwritten without warning.** Add 63 cards under `windows`. I run `water` with 64 different 4K pictures, for those cards and `d`. Five seconds later, a colleague runs `water d=30`, which exits 0.

- Right: exit 1, naming `d`, which keeps gray 30 (rule 4). NOTES.md only excuses changes "from before the run began", and README.md says "during your run". Checking the files before any request doesn't explain it, since all were read after 1.2 s.
- Seen: exit 0 after 13 s. `d` has my picture, and gray 30 is deleted. The report shows it as any other old reference. The run's first request came at 11 s, so it was blind to colleagues for most of its time. With 24 pictures, that was 2.6 s of 3.5 s. With `--revision 0`, it does exit 1.

**2. `--branch` overwrites a colleague's approval of a group that joined the tree during the run.** I run `--branch windows water a=20 b=20 c=20 d=20`. Just before my first write, the store adds `nvidia` under `windows` and moves `c` and `d` under it, and a colleague runs `water nvidia=30`, which exits 0.

- Right: exit 1, naming `nvidia`, which keeps gray 30. NOTES.md says of a platform that becomes a group, "If a colleague had changed its reference before that, the run stops rather than replace it." That's what happens if the existing `m2` is moved there in place of a new `nvidia`.
- Seen: exit 0, with `moved nvidia` to gray 20. Their override is removed, and gray 30 is deleted.

**3. An unused image that an interrupted run left is preferred to sharing (minor).** `m1` has gray 21. `water d=20` uploads its image, and exits 3 when the store refuses its override with 403. I then run `--tolerance 2 water d=20`.

- Right: `shared d`, with gray 21, and gray 20 is removed. NOTES.md puts "the closest image that the scene already uses" before an approved picture, and nothing uses gray 20. Without the leftover, `d` does share gray 21.
- Seen: `added d`, with gray 20, so the scene keeps both. Likewise, `--tolerance 1 water a=20 b=21 c=22` needs only gray 21, but ends with gray 20 and gray 22 if gray 20 was left over. Every reference is still within tolerance.

### For the owner to decide
1. **Exit 2 can follow writes.** During `--branch windows water a=20 b=21 c=22 d=23`, the store moves `a` under `mac`, just after `d`'s override is written. The run says only "a isn't in the branch windows". It gives no revision, and doesn't say that `d` was promoted. The same goes for an approved platform that has no reference and is dropped from the tree. README.md's table doesn't warn that exit 2 may leave an approval partly done.
2. **Leaving out SCENE succeeds.** `refapprove a.ppm b.ppm`, as from `refapprove *.ppm`, creates a scene named `a.ppm`, approves `b` in it and exits 0. The report never names the scene.
3. **A platform with a slash in its name can't be given a picture.** STORE.md allows such names. If the tree has `linux/rtx` and `rtx`, the file `linux/rtx.ppm` replaces the reference of `rtx`.
4. **`Retry-After` can make a run silent for far more than NOTES.md's "about a minute".** If every upload gets a prompt 503 with `Retry-After: 5`, the run gives up after 200 s. With 60, it was on its third try of ten when I stopped it at 500 s, and had printed nothing. With 3600, it ignores the header and makes all ten tries in 41 s.
