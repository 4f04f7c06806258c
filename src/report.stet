// Tells the user which references were added, shared, moved or removed, and which images are
// damaged.
import unicode
import ./approval { Approval }
import ./picture { ImageId }
import ./scene { Scene }
import ./tree { Override, Reference, Tree }

// One platform, before and after the approval.
type Entry {
  name: Text,
  is_follower: Bool,  // a group or an heir, which may move without a picture
  old_reference: Reference,
  reference: Reference,
  override: Override,
}

// The images that any of a run's plans found to be damaged, and those that one set out to repair.
pub data Damage { found: Set<ImageId> = Set(), repairs: Set<ImageId> = Set() }

// `groups` has each group's old reference. `tree` and `overrides` are those that the approval ends
// with. `changes` are those of all its plans, so any other difference from `start` is a
// colleague's.
pub fn render(
  approval: Approval,
  groups: Map<Text, Reference>,
  start: Scene,
  tree: Tree,
  overrides: [Override],
  changes: Set<(Text, Override)>,
  deleted: [ImageId],
  damage: Damage,
) -> Text {
  entries = compare(approval, groups, start, tree, overrides)
  var rows = List<List<Text>>(), removals = List<List<Text>>()
  for entry in entries {
    is_written = changes.has((entry.name, entry.override))
    if approval.has_picture(entry.name) {
      rows.push(pictured_row(approval, damage, entries, entry))
    } else if entry.is_follower and entry.reference != entry.old_reference {
      before = damaged_label(damage, entry.old_reference) else label(entry.old_reference)
      rows.push(["moved", entry.name, label(entry.reference), "was {before}"])
    } else if is_written and entry.override is :own(_) {
      rows.push(["pinned", entry.name, label(entry.reference)])
    }

    if is_written and entry.override is :inherit {
      removals.push(["removed", "override of {entry.name}"])
    }
  }

  for id in deleted { removals.push(["removed", "image {label(id)}"]) }

  unicode.format_table(rows, [])
    + unicode.format_table(removals, [])
    + damage_lines(approval, damage, entries)
}

// An image that's no longer used gets no line here, and nor does one that a colleague has repaired.
fn damage_lines(approval: Approval, damage: Damage, entries: [Entry]) -> Text {
  var lines = ""
  for id in damage.found.keys().sorted() {
    users = entries.filter(entry => entry.reference == id).map(entry => entry.name)
    if users.is_empty() { continue }

    if damage.repairs.has(id) {
      lines.add("repaired  image {label(id)}\n")
    } else if not approval.has_verified(id) {
      lines.add("damaged  image {label(id)}  {users.sorted().join(", ")}\n")
    }
  }

  lines
}

fn compare(
  approval: Approval,
  groups: Map<Text, Reference>,
  start: Scene,
  tree: Tree,
  overrides: [Override],
) -> List<Entry> {
  old_references = start.references()
  references = tree.references(overrides)
  List.filled_by(tree.size(), platform => {
    name = tree.nodes[platform].name
    at_start = if start.tree.find(name) is some(at) { old_references[at] } else { none }
    Entry {
      name,
      is_follower: groups.has(name) or approval.heir_names.has(name),
      old_reference: if groups.has(name) { groups[name] } else { at_start },
      reference: references[platform],
      override: overrides[platform],
    }
  })
}

fn pictured_row(approval: Approval, damage: Damage, entries: [Entry], entry: Entry) -> List<Text> {
  now = describe(approval, entry.name, entry.reference)
  if entry.reference == entry.old_reference { return ["kept", entry.name, now] }

  verb = if is_added_for(approval, entries, entry) { "added" } else { "shared" }
  before = damaged_label(damage, entry.old_reference)
    else describe(approval, entry.name, entry.old_reference)
  [verb, entry.name, now, "was {before}"]
}

// A new image counts as added for the picture that it's closest to, and as shared for the rest.
fn is_added_for(approval: Approval, entries: [Entry], entry: Entry) -> Bool {
  if entries.any(other => other.old_reference == entry.reference) { return false }

  users = entries.filter(other => other.reference == entry.reference and not other.is_follower)
  if users.any(user => not approval.has_picture(user.name)) { return false }

  closest = users.min_by(user => {
    found = approval.difference(user.name, user.reference) else panic("it's a match")
    found.changed_pixels
  })

  closest?.name == entry.name
}

fn describe(approval: Approval, platform: Str, reference: Reference) -> Text {
  if reference is none { return label(reference) }
  found = approval.difference(platform, reference) else return "{label(reference)} (another size)"
  if found.changed_pixels == 0 { return "{label(reference)} (exact)" }

  pixels = found.changed_pixels.with_noun("pixel", "pixels")
  "{label(reference)} ({pixels} off by up to {found.largest_gap})"
}

fn damaged_label(damage: Damage, reference: Reference) -> Text? {
  if damage.found.has(try reference) { "{label(reference)} (damaged)" } else { none }
}

fn label(reference: Reference) -> Text { reference?.first_bytes(12) else "no reference" }
