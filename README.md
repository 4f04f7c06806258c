# refapprove
Graphics programmers test a game by rendering a picture on each graphics card, and comparing it with one that's known to be right. When the game's look changes on purpose, someone has to approve the new pictures. refapprove puts them in the team's shared store. It lets cards with nearly the same picture share one image, leaves everyone else's tests as they were, and stops if a colleague's approval competes with yours.

## The words that it uses
- A *scene* is one rendering test, such as `water`. Each scene has its own images, which are never shared with another scene.
- A *platform* is a graphics card, or a family of cards such as `windows`. The store arranges the platforms in a tree, with the cards at the bottom.
- A platform's *reference* is the image that its test is compared with. In a new scene, no platform has one.
- An *override* gives a platform a reference of its own, which may be "no reference". A platform without one inherits its parent's reference.
- A *picture* is a file that you approve. An *image* is a picture in the store, where it's known by its hash.
- A scene's *revision* is a number that rises with every change to it.

Each platform is approved in its own right. Approving `windows` doesn't change its cards, since any that would have followed it is *pinned*: it gets an override to the reference that it had. Approving all the cards doesn't change `windows` either, unless you [ask for that](#approving-a-branch).

## Try it
You need Stet and Python 3. Run these commands in the project's folder. They build the program as `tmp/main`, and start a demo store that keeps everything in memory. In its tree, `all` has the children `mac` and `windows`, and `windows` has the cards `rtx-3080` and `rtx-4090`. They then approve pictures of `water`, first for the three families and then for the two cards.

    stet build
    python3 demo/store.py 8700 & sleep 1
    export REFERENCE_STORE_URL=http://127.0.0.1:8700
    tmp/main water demo/all.ppm demo/mac.ppm demo/windows.ppm
    tmp/main --tolerance 2 water demo/rtx-3080.ppm demo/rtx-4090.ppm

The last command prints:

    added   rtx-3080  1a299ecdd902 (exact)                   was no reference
    shared  rtx-4090  1a299ecdd902 (1 pixel off by up to 2)  was no reference
    The scene is at revision 7.

The two cards' pictures are within the tolerance of each other, so they share the image whose hash begins with `1a299ecdd902`. The later examples go on from here. When you've finished, stop the store with `kill $!`.

## Running it
    refapprove [--tolerance N] [--outliers N] [--revision N] [--dry-run] SCENE PICTURE...
    refapprove --branch PLATFORM [other options] SCENE [PICTURE...]
    refapprove --inherit PLATFORM [other options] SCENE [PICTURE...]

SCENE comes first, and can't end in `.ppm`. Each picture is a PPM file (P3 or P6, with 8 bits a channel) named `PLATFORM.ppm`. A P3 file needs a final newline, or other whitespace or a comment, after its last sample. One that ends in a digit of a sample is refused even if it's whole, since it may have been cut off.

`REFERENCE_STORE_URL` says where the store is, and `REFERENCE_STORE_TOKEN` is its bearer token, if it needs one. [STORE.md](STORE.md) describes its API.

The approval is made up of *your platforms*. Those are the ones that you give pictures for, with any groups that `--branch` adds or heirs that `--inherit` adds.

| Option | Meaning |
|-|-|
| `--tolerance N` | A pixel's red, green or blue may be off by N levels. The default is 0. Pictures of different widths or heights never match. |
| `--outliers N` | N pixels may be off by more than that. The default is 0. |
| `--branch PLATFORM` | Let the parents from PLATFORM down follow their cards, [as below](#approving-a-branch). |
| `--inherit PLATFORM` | Remove PLATFORM's override, [as below](#letting-a-platform-inherit-again). It may be given several times. |
| `--dry-run` | Print the report and the scene's revision, and change nothing. |
| `--revision N` | Stop unless the scene is still at revision N, so that you don't replace an approval that you haven't seen. |

A run's report has these kinds of line.

| Line | Meaning |
|-|-|
| `added` | The platform has an image that no platform had before. |
| `shared` | It has an image that another platform has, or had. |
| `kept` | Its reference was within tolerance, and stays. |
| `moved` | It's a group in the branch, and has followed its cards to another reference. Or `--inherit` names it, and it has taken its parent's. |
| `pinned` | It has no picture, and got an override so that it wouldn't follow its parent. |
| `removed` | An override or an image is no longer needed. |
| `repaired` | The store's copy of an approved picture was damaged, and has been uploaded again. |
| `damaged` | The store's copy of this image is corrupt or missing, and the platforms that are named still resolve to it. |

A damaged image doesn't stop an approval. It matches nothing, so an approved platform that had it gets a new reference, and its line ends with `was ID (damaged)`. Other platforms keep it. To mend it, approve its original picture, or a new one for each platform that's named.

The exit code says how the run ended.

| Exit code | Meaning |
|-|-|
| 0 | The run finished. |
| 1 | A colleague's approval competes with yours or may have undone one of your writes, or the scene isn't at your `--revision`. Running again, without `--revision`, overrules them. |
| 2 | An argument, a picture or a setting is wrong. If the tree changes during the run, so that one of your platforms leaves it or the branch, the approval may be partly done. The message doesn't say so, and `--dry-run` on the other platforms shows what's left. |
| 3 | The store failed, refused or stayed busy. The approval may be partly done. To finish it, run again with the `--revision` that the message gives, if it gives one. Without that, you'd overrule any approval that this run didn't get to see. |
| 101, 102, 141 | The program crashed, ran out of memory, or couldn't print. The approval may be partly or wholly done, and `--dry-run` shows what's left. |

## Approving a branch
Only cards render pictures, so each card gains an override, and the outdated image stays on its parent. `--branch PLATFORM` lets the parents follow. The *branch* is PLATFORM and everything below it, and every picture has to be for a platform in it. A *group* is a platform in the branch that has children and no picture. The groups join the approval, and any other platform with no picture keeps its pixels.

With no pictures, it tidies what's there. After the commands above, the two cards have overrides to the same image, so

    tmp/main --branch windows water

prints:

    moved  windows  1a299ecdd902  was 808bc72aad0c
    removed  override of rtx-3080
    removed  override of rtx-4090
    The scene is at revision 10.

It chooses among the images that the scene uses, and those that the same run would add without `--branch`:

- A platform with a picture takes one that's within tolerance of it.
- A group ends with the same reference as at least one of its children. That may be no reference, or a damaged image.
- Within those rules, the branch ends with the fewest overrides possible, counting any on PLATFORM. Overrides outside it aren't touched.
- Ties are settled from the top down. A platform takes its parent's reference, or else the one that it had. Failing both, one with a picture takes the closest, and a group takes the lowest id, with no reference last.

A colleague's change to a group during your run competes with it, even if the group has only just joined the tree. One to a card with no picture doesn't.

## Letting a platform inherit again
A card that was pinned while its machine was away, or one that's being retired, holds on to an outdated image. `--inherit PLATFORM` releases it without a picture. PLATFORM joins the approval as an *heir*: it loses its override, if it has one, and takes the reference that its parent ends the run with, even if that's damaged or "no reference". A root ends with no reference.

After the commands above,

    tmp/main --inherit windows --inherit rtx-3080 water

prints:

    moved   windows   808bc72aad0c  was 1a299ecdd902
    moved   rtx-3080  808bc72aad0c  was 1a299ecdd902
    pinned  rtx-4090  1a299ecdd902
    removed  override of windows
    The scene is at revision 12.

- An heir's children keep their pixels, unless they're in the approval too.
- Pictures for other platforms are approved in the same run. A picture for an heir, an unknown heir, or `--branch` as well exits 2 and writes nothing.
- A colleague's change to an heir during your run competes with it. If they change its parent, and that isn't in your approval, the run plans again, and the heir takes the parent's new reference.

**Release a card before it's dropped from the tree.** After that it's an unknown platform, for `--inherit` too. If the store keeps its override, runs choose references and report as if it weren't there, but they leave it in place and never delete its image.

## How it works
It checks the files, and reads the scene. Only then does it measure the pictures against each other and the scene's references, and choose a reference for each approved platform. If a download isn't the image, it reads the scene again, to tell damage from a colleague's deletion. It then uploads the new images and the repairs, sets overrides from the cards upward, removes overrides from the root downward, and deletes unused images. Every write names the revision that it was planned for. If a colleague gets in first, it reads the scene again, and stops if they changed one of your platforms. Otherwise it makes a new plan. A dry run, or a run with nothing to write, reads the scene again before it reports.

The pictures are held in memory, and every pair is compared. On four cores, 24 pictures of 4K take about 5 s and 700 MB, and 64 take 30 s and 1.6 GB. Choosing for a branch of 2,000 platforms and 200 small images takes about a second, and releasing 2,000 heirs from the demo store takes about two.

## Limits
A run can miss a colleague's approval of one of your platforms, and overwrite it, in these cases:

- **It's made while your files are being read and checked.** That takes under 2 s for 64 pictures of 4K. A run watches from its first read of the scene, so this lasts until the store has answered that. `--revision` covers this time too.
- **It leaves the platform with the reference that your run last saw it with.** A run only sees changes of reference. So if a colleague approves an heir's present reference along with a new one for its parent, that looks like a pin, which `--inherit` removes.
- **It's just what a write of yours would have made, and that write got an unclear reply,** such as a 502. The run takes it for its own. If it then plans again, it may replace that reference and delete the image.

It can also exit 1 when nobody competes:

- After an unclear reply, colleagues' writes to other platforms may look like an undoing of yours. The message says that it's uncertain.
- A colleague who makes the very change that you wanted, as when you both release one card, may be reported if they finish before your run has made its plan.
- A group that joins the tree with an override, even a pin, counts as a colleague's approval.

Other limits:

- A run that plans again, as after a lost reply, may choose other images than its dry run did, even with `--revision`. They're still within tolerance.
- An approved picture that the scene lists but doesn't use, as after an interrupted run, may be chosen where a platform could have shared an image. The scene then keeps more images than it needs.
- If `--branch` is given several times, only the last counts.
- A platform with a slash in its name can't be given a picture. `linux/rtx.ppm` is a picture for `rtx`.
- A dry run exits 3 the first time that it fails to read the scene, so an outage of a few seconds can stop it.
- If the store keeps answering with `Retry-After`, a run may wait for many minutes, and prints nothing meanwhile. It ignores one that asks for a very long wait, such as an hour.
- The store's replies have no size limit. One that's huge, or says that it is, ends the run with exit 102.

## What's proved
Stet's compiler proves the statements below for every input. The numbers are those of the rules in [NOTES.md](NOTES.md).

1. No write changes the reference of a platform that isn't yours, even if that image is damaged.
2. When a run succeeds, each platform with a picture has a reference of the same size, within your `--tolerance` and `--outliers` of it. The run uploaded that image, or downloaded it intact. Each upload is stored under its own hash.
3. An image is never deleted while an override refers to it, even if it's damaged or that override's platform has left the tree. No override is set before the scene lists its image.
4. A run looks for colleagues' changes to your platforms, and doesn't overwrite one that it has found. That's only part of this rule, and [the next section](#what-is-proved-about-colleagues) says which part.
5. After every write, each of your platforms has the reference that it had when the run last planned, or the one that this plan gives it. That a second run finishes the job is only tested.
6. A dry run sends only GET requests.
7. With `--branch`, no override outside the branch is written. When a run succeeds, each group has the reference of one of its children, and the branch has the fewest overrides possible with the images that the run chose from. Finding those images, and settling ties, are only tested.
8. When a run succeeds, no platform that `--inherit` names has an override, so each has its parent's reference.

The proofs hold for any tree. They're about the program's copy of the scene, which is the same as the store's if the store keeps the guarantees in STORE.md. They know images by their ids, so they rely on SHA-256 having no collision.

### What is proved about colleagues
Suppose that a colleague changes one of your platforms during your run. Their reference should stay, and you should be told if it competes with yours. That has [limits](#limits), and it isn't proved as a whole. These steps toward it are proved:

- **The run looks early.** It reads the scene before it hashes or compares any picture, and makes its first plan from that read. With `--revision`, a real run only begins if the scene is at that revision.
- **It never writes blindly.** Each write names the revision that it was planned for, so the store rejects it if anyone got in first. A run only succeeds once the store has confirmed its last revision.
- **It looks again before it plans again.** If one of your platforms has a reference that the run doesn't know of, it either stops or leaves that reference alone, except in the two cases below.
- **If it can't finish, it gives a revision that it knows.** That's one that it began from, checked or made itself. It's only tested that running again with that revision overwrites no colleague.

When it looks again, the proof allows it to pass over just two kinds of change:

- **The change may be the run's own.** Sometimes the store gives no clear reply to a write, so the run can't tell whether it was made. If a platform has just the reference that this write would have given it, the run may take the change for its own. Which replies count as unclear is only tested.
- **An heir may have followed its parent.** The run may pass over a new reference on an heir that has no override before or after. It's only tested that it does so just when the change came from a platform that isn't yours.

Lastly, a write with no clear reply may have been made and then undone by a colleague, so that nothing seems to have changed. It's proved that the run notices this too, if there's just one such write, the tree doesn't change, and the platform isn't an heir with no override.

### Checked at run time
Each download is checked against its id as it arrives, and each scene is checked for a broken tree, or a platform whose override's image isn't listed.

### Only tested
Besides what's named above, the tests are the only check that the program does these things properly:

- It reads the command line, a picture's file and name, and a scene's JSON, with the overrides of platforms that have left the tree. It writes a PPM file, and a request's address and `If-Match` value.
- When it looks for colleagues' changes, it finds each platform's reference by its name, and decides whether a change stops the run or is just left alone.
- It keeps a reference that a colleague gave a platform before a change to the tree made it a group, or as it joined the tree.
- A second run with `--branch` or `--inherit` writes nothing.
- It downloads the right images, insists on their exact header, tells damage from an outage or a deletion, and makes a repair before it changes any override.
- It gives the right report, messages and exit code.

Nothing proves that a run succeeds, or that it finds an image to share. Choosing new images is greedy, so it may use more images than the fewest possible.

The tests run the whole command on generated trees, with pictures of several sizes and outliers. At each request in turn they cut it short, lose or delay the request, lose the reply, refuse the write with 429, take the store down, or have colleagues change overrides. Those trees may have damaged images. They also damage each image in turn, and check reports against the store's writes. Each of these is run with `--branch`, with `--inherit` and with neither. A branch's references are compared with a model that tries every way, and it's also run as platforms join it. The fake store checks rules 1, 3 and 4 at every write. Generated trees are also given overrides for platforms that have left them. A script has a colleague get in while 64 pictures of 4K are compared. Generated PPM files are cut off and changed at every byte.

## Working on it
`stet test` runs the tests. A change has to pass `stet prove --thorough`, and then `stet test --thorough --scripts`. [NOTES.md](NOTES.md) has the rules that it must keep.

| Where | What's there |
|-|-|
| src/main.stet | It reads the command line and the files, and words the errors. |
| src/promotion.stet | It takes a dry run or a real run through its tries, and makes the writes. |
| src/planner.stet, src/plan.stet | They measure a scene, and turn it and the members of the approval into a plan. |
| src/conflicts.stet | It tells a colleague's change from the run's own. |
| src/store.stet | It makes the HTTP requests, and decides whether a write is in doubt. |
| src/end_to_end/ | These tests run the whole command against src/fake_store.tests, with a file for each feature. |
| test/ | These scripts run the built program on large inputs, against the demo store. |
