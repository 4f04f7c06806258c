# Notes

## Rules that must always hold
The approval is the platforms that I give pictures for, the heirs (those that `--inherit` names) and, with `--branch`, the groups (those in the branch that have children and no picture). All of these count as my platforms.

1. If my platform isn't in the approval, it resolves to exactly the same image after every write, even if that's damaged. A repair only gives that image its own pixels back.
2. Each platform that I give a picture for ends with a reference within tolerance of it. It's an image that my run downloaded intact or uploaded itself.
3. An image is never deleted while any override refers to it, even if it's damaged or the override's platform has left the tree. No override is set to an image that the scene doesn't list yet.
4. Within the limits that README.md gives, if a colleague changes one of my platforms while I'm approving it, their reference isn't overwritten, and I'm told if it competes. An heir that only follows a parent outside the approval hasn't been changed.
5. If my run is cut short, each of my platforms has its old reference or its new one, and running it again finishes the job.
6. A dry run changes nothing.
7. A finished run with `--branch` leaves the fewest overrides that the rules for choosing allow, and running it again writes nothing. Each group ends with the reference of one of its children, and no override outside the branch is touched.
8. After a finished run, no heir has an override, and running it again writes nothing.

## Other rules

### Choosing and writing
- Without `--branch`, a platform with a picture takes the first of these that's within tolerance: the reference that its parent ends with, its own, the closest image that the scene already uses, or the approved picture that suits the most platforms that still need one. An approved picture counts as used if the run has just chosen it for another platform, or if the scene lists it.
- A run with `--branch` that plans again keeps to the references that it first chose, unless a colleague has changed something that matters. Without `--branch`, it chooses afresh. So does a second run after one that was cut short, which may end with other images if there are pictures.
- Only the overrides of my platforms and their children, or with `--branch` those in the branch, are changed. One of those is removed if inheriting gives the same reference, and a pin may be to "no reference".
- A finished run deletes every unused image of its scene, including a damaged one and any that an interrupted run left, unless rule 3 keeps it.
- If a platform's override names an image that the scene doesn't list, the run exits 3. That doesn't go for a platform that has left the tree. For choosing and reporting, an image that only such a platform refers to counts as unused.

### Colleagues
- A colleague's change competes if it gives one of my platforms a reference that this run didn't plan, or one that a later plan would replace. If the run can't finish, any change to one of them competes. A change doesn't count if it's taken back before the run looks, or comes after the run's last request. The run plans again around a change to any other platform, which may move a group or an heir a second time.
- An heir follows a parent outside the approval if it has no override, and nor has any heir between them. If a colleague sets or removes one of those overrides and the heir has a new reference, that's a change to the heir, even if they changed the parent too.
- If the tree changes during a run, each plan takes its groups from the tree that it reads. A change to the tree that gives one of my platforms another reference, or drops one that has a reference, is reported as a colleague's.
- A platform is mine from the first read in which it's a group, and the run stops rather than replace a reference that a colleague gave it before that. A platform that joins the tree has a colleague's reference if it has an override when the run first sees it, or inherits one that a colleague has changed since the run last looked. An override that it had all along, from before it left the tree, doesn't count.

### When the store fails
- A write wasn't made if each time that it was sent, it was refused with a 4xx other than 408, or couldn't reach the store. Any other that isn't confirmed is in doubt: it may have been lost, or made and then undone. If the revision has risen enough for an undo, beyond the changes that can be seen, the run exits 1. A change to the tree counts as just one of those changes. A colleague's repair isn't counted at all, and nor is a change to the override of a platform that has left the tree.
- A run gives up after ten tries, which takes about a minute if the store answers promptly. Each plan is a try, and so is each failure to read the scene again, except in a dry run. That starts again if the scene changes while it's measuring. Any run stops if its first read fails.
- A run that stops isn't rolled back. If the store stopped it, it gives the last revision that it checked. Running again with that stops if anything has changed since, even by a write of its own whose reply was lost.

### Damaged images
- An image is damaged if the scene lists it, its download gives 404 or anything but that image's exact file, even the right pixels under another header, and the scene hasn't changed since it was read. An outage or a refusal isn't damage. A run doesn't wait for a damaged image, but each new plan downloads it again, since a colleague may have repaired it.
- If a damaged image has the id of an approved picture, references are chosen as if it were sound. If the scene will still use it, it's uploaded again before any override changes. As an old reference, it's still reported as `(damaged)`.

### Messages
- SCENE and then the pictures are checked before the store's settings, and before any request is sent.
- The report compares the reference of each of my platforms as the run first read it, or as it was when it became a group, with the one that the run left. Its `pinned`, `removed` and `repaired` lines are the changes that the run planned, and that are in place at its end. The `repaired` and `damaged` lines come just before the revision's, sorted by id.
