# Notes

## Open questions about the spec
- **Should a run stop if the override of a platform that has left the tree names an image that the scene doesn't list?** We say no, since it's to choose as if that override weren't there. For a platform in the tree, it exits 3.

## Rules that must always hold
The approval is the platforms that I give pictures for, the heirs (those that `--inherit` names) and, with `--branch`, the groups (those in the branch that have children and no picture). All of these count as my platforms.

1. If my platform isn't in the approval, it resolves to exactly the same image after every write, even if that's damaged. A repair only gives that image its own pixels back.
2. Each platform that I give a picture for ends with a reference within tolerance of it. It's an image that my run downloaded intact or uploaded itself.
3. An image is never deleted while any override refers to it, even if it's damaged or the override's platform has left the tree. No override is set to an image that the scene doesn't list yet.
4. Within the limits that README.md gives, if a colleague changes one of my platforms while I'm approving it, their reference isn't overwritten, and I'm told if it competes. An heir that only follows a parent outside the approval hasn't been changed.
5. If my run is cut short, each of my platforms has its old reference or its new one, and running it again finishes the job.
6. A dry run changes nothing.
7. A finished run with `--branch` leaves the fewest overrides that the rules for choosing allow, and running it again writes nothing. Each group ends with the reference of one of its children, and no override outside the branch is touched.
8. After a finished run, no heir has an override, and running it again writes nothing.

## Other rules
- A parent, such as `windows`, is a platform in its own right. Approving all of its cards doesn't change it unless it's a group, and approving it doesn't change its cards unless they're heirs. An heir's children keep their references too, unless they're in the approval.
- A platform outside the approval that has no reference doesn't gain one when its parent is approved. It's pinned to "no reference".
- Without `--branch`, a platform with a picture takes the first of these that's within tolerance: the reference that its parent ends with, its own, the closest image that the scene already uses, or the approved picture that suits the most platforms that still need one. An approved picture counts as used if the run has just chosen it for another platform, or if the scene lists it, even unused.
- With `--branch`, the images to choose from are those that the scene uses, and those that the run would add without it. Ties are settled from the top down: a platform takes its parent's reference, or else its own. Failing both, one with a picture takes the closest, and a group takes the lowest id, with "no reference" last.
- If a run with `--branch` plans again and no colleague has changed anything that matters, it keeps to the references that it first chose. Without `--branch`, it chooses afresh. A second run after one that was cut short chooses from the scene as it finds it, so if there are pictures it may end with other images.
- Pictures of different widths or heights never match.
- Images are shared within a scene, and not between scenes.
- Only the overrides of approved platforms and their children, or with `--branch` those in the branch, are changed. One of those is removed if inheriting gives the same reference.
- A finished run deletes every unused image of its scene, including any that an interrupted run left, unless an override for a platform that has left the tree refers to it.
- A colleague's change competes if it gives an approved platform a reference that this run didn't plan, or one that a later plan would replace. If the run can't finish, any change to an approved platform competes.
- Without `--revision`, a change only counts if it comes after the run's first read of the scene. That's its first request, sent as soon as the files have been read and checked.
- A colleague's change to a platform outside the approval doesn't compete. The run plans again around it, which may move a group or an heir a second time.
- An heir follows a parent outside the approval if it has no override, and nor has any heir between them. A colleague's change to that parent doesn't compete: the run plans again, and reports the heir as `moved`. If their approval pinned the heir instead, the run removes that pin. If a colleague sets or removes one of those overrides and the heir has a new reference, that counts as a change to the heir, even if they changed the parent too.
- If the tree changes during a run, each plan takes its groups from the tree that it reads. A platform counts as mine for colleagues from the first read in which it's a group. If a colleague had changed its reference before that, the run stops rather than replace it. A change to the tree that gives one of my platforms another reference, or drops one that has a reference, is reported as a colleague's.
- A platform that joins the tree during a run has a colleague's reference if it has an override when the run first sees it, or inherits one that a colleague has changed since the run last looked. The run can't tell those from an approval of that platform.
- A colleague's change doesn't count if it's taken back before the run looks, or comes after the run's last request. One that's just what a write in doubt would have made is taken for that write.
- A write wasn't made if each time that it was sent, it was refused with a 4xx other than 408, or couldn't reach the store. One that got no clear reply even once is in doubt. It may have been lost, or made and then undone. If the revision has risen enough for an undo, beyond the changes that can be seen, the run exits 1 and says that it's uncertain. That can be a false alarm, above all if the tree changed too, which counts as just one visible change. A colleague's repair isn't counted at all, and nor is a change to the override of a platform that has left the tree.
- A dry run starts again if the scene changes while it's measuring.
- A run that stops isn't rolled back. If the store stopped it, it gives the last revision that it checked. Running again with that stops if anything has changed since, even by a write of its own whose reply was lost.
- A run gives up after ten tries, which takes about a minute if the store answers promptly and sends no `Retry-After`. Each plan is a try, and so is each failure to read the scene again, except in a dry run, which stops at the first. Any run stops if its first read fails.
- An image is damaged if the scene lists it, its download gives 404 or anything but that image's exact file, even the right pixels under another header, and the scene hasn't changed since it was read. An outage, a refusal or a colleague's deletion isn't damage. Each new plan downloads it again, since a colleague may have repaired it.
- Damage doesn't stop an approval or make it wait. A damaged image is within tolerance of nothing, and is deleted like any other once it's unused.
- If a damaged image has the id of an approved picture, references are chosen as if it were sound. If the scene will still use it, it's uploaded again before any override changes. As an old reference, it's still reported as `(damaged)`.
- If a platform's override names an image that the scene doesn't list, the run stops with exit 3.
- An override whose platform has left the tree stays, and so does its image. References are chosen and reported as if that override weren't there, so for those the image counts as unused. If the platform comes back during a run with the same override, that isn't a colleague's change.
- SCENE and then the pictures are checked before the store's settings, and before any request is sent.
- The report compares each approved platform's reference as the run first read it, or as it was when it became a group, with the one that it left. Its `pinned`, `removed` and `repaired` lines are the changes that the run planned, and that are in place at its end. The `repaired` and `damaged` lines come just before the revision's, sorted by id.
