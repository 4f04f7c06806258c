# Notes

## Open questions about the spec
- **What is the store's API?** The spec gives none, so STORE.md defines one. Overrides are written one at a time, and every write names the revision of the scene that it was planned for.
- **Was a write that got no clear reply lost, or made and then undone by a colleague?** The API has no history, so the two can look the same. If the revision has risen enough for an undo, beyond the changes that can be seen, we stop as for a competing approval, and say that it's uncertain. That can be a false alarm, above all if the tree changed too, since we then count just one visible change. A store that kept a history would settle it.
- **Is a parent, such as `windows`, a platform in its own right?** We say yes. Approving all of its cards doesn't change it, and approving it doesn't change its cards.
- **May a platform with no reference gain one when its parent is approved?** We say no, since it's outside the approval. It gets an override that says "no reference".
- **What is the tolerance?** The user gives it, since it has to agree with their tests. By default, pictures have to be equal.
- **What is a plain grid of pixels?** We read PPM files with 8 bits a channel, and no alpha. A P3 file needn't end with whitespace, so one that's cut off inside its last number is read as it stands.
- **Should an approval repair a missing or corrupt image?** We stop, even if it's another platform's or we have the right pixels, so someone has to mend the store. We could instead upload it again, or go on without sharing it.
- **How large can a scene or an image be?** We set no limit, so a store that announces a huge body can make the run end for lack of memory. A limit would make that an ordinary failure, and refuse anything larger.

## Rules that must always hold
1. If my platform isn't in the approval, it resolves to exactly the same pixels after every write.
2. Each platform that I approve ends with a reference within tolerance of its own picture.
3. An image is never deleted while anything refers to it, and nothing refers to an image that isn't there yet.
4. If a colleague changes one of my platforms while I'm approving it, I'm told, and their reference isn't overwritten.
5. If my run is cut short, each of my platforms has its old reference or its new one, and running it again finishes the job.
6. A dry run changes nothing.

## Other rules
- An approved platform takes the first of these that's within tolerance: its parent's reference, its own, the closest image that the scene already uses, or the approved picture that suits the most platforms that still need one.
- Pictures of different widths or heights never match.
- Images are shared within a scene, and not between scenes.
- Only the overrides of approved platforms and their children are changed. One of those is removed if inheriting gives the same reference.
- A finished run deletes every unused image of its scene, including any that an interrupted run left.
- A colleague's change competes if it gives an approved platform a reference that this run didn't plan, or one that a later plan would replace. If the run can't finish, any change to an approved platform competes. Without `--revision`, changes from before the run began don't count.
- A colleague's change doesn't count if it's taken back before the run looks, or comes after the run's last request. One that's just what a write with no clear reply would have made is taken for that write.
- A dry run starts again if the scene changes while it's measuring.
- A run that stops isn't rolled back. If the store stopped it, it gives the last revision that it checked. Running again with that stops if anything has changed since, even by a write of its own whose reply was lost.
- A run gives up after ten tries, which takes about a minute if the store answers promptly. Each plan is a try, and so is each failure to read the scene again.
- A missing or corrupt image stops the approval if an override refers to it, or if it's listed under the id of an approved picture.
- The report compares each approved platform's reference as the run first read it with the one that it left. Its `pinned` and `removed` lines are the changes that the run planned, and that are in place at its end.
