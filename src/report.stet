// Tells the user which references were added, shared or removed.
import unicode
import ./approval { Approval }
import ./picture { ImageId }
import ./scene { Scene }
import ./tree { Override, Reference, Tree }

// One platform, before and after the approval.
type Entry {
  name: Text,
  has_approved_parent: Bool,
  old_reference: Reference,
  reference: Reference,
  had_override: Bool,
  has_override: Bool,
}

// `tree` and `overrides` are those that the approval ends with.
pub fn render(
  approval: Approval,
  start: Scene,
  tree: Tree,
  overrides: [Override],
  deleted: [ImageId],
) -> Text {
  entries = compare(approval, start, tree, overrides)
  var rows = List<List<Text>>(), removals = List<List<Text>>()
  for entry in entries {
    if approval.covers(entry.name) {
      rows.push(approved_row(approval, entries, entry))
    } else if not entry.has_approved_parent or entry.reference != entry.old_reference {
      continue  // Any change here was a colleague's.
    } else if entry.has_override and not entry.had_override {
      rows.push(["pinned", entry.name, label(entry.reference)])
    }

    if entry.had_override and not entry.has_override {
      removals.push(["removed", "override of {entry.name}"])
    }
  }

  for id in deleted { removals.push(["removed", "image {label(id)}"]) }

  unicode.format_table(rows, []) + unicode.format_table(removals, [])
}

fn compare(approval: Approval, start: Scene, tree: Tree, overrides: [Override]) -> List<Entry> {
  old_references = start.references()
  references = tree.references(overrides)
  List.filled_by(tree.size(), platform => {
    node = tree.nodes[platform]
    old_position = start.tree.find(node.name)
    Entry {
      name: node.name,
      has_approved_parent: node.parent is some(parent) and approval.covers(tree.nodes[parent].name),
      old_reference: if old_position is some(at) { old_references[at] } else { none },
      reference: references[platform],
      had_override: old_position is some(at) and start.overrides[at] is :own(_),
      has_override: overrides[platform] is :own(_),
    }
  })
}

fn approved_row(approval: Approval, entries: [Entry], entry: Entry) -> List<Text> {
  now = describe(approval, entry.name, entry.reference)
  if entry.reference == entry.old_reference { return ["kept", entry.name, now] }

  verb = if is_added_for(approval, entries, entry) { "added" } else { "shared" }
  [verb, entry.name, now, "was {describe(approval, entry.name, entry.old_reference)}"]
}

// A new image counts as added for the platform that it's closest to, and as shared for the rest.
fn is_added_for(approval: Approval, entries: [Entry], entry: Entry) -> Bool {
  if entries.any(other => other.old_reference == entry.reference) { return false }

  users = entries.filter(other => other.reference == entry.reference)
  if users.any(user => not approval.covers(user.name)) { return false }

  closest = users.min_by(user => {
    found = approval.difference(user.name, user.reference) else panic("it's a match")
    found.changed_pixels
  })

  closest?.name == entry.name
}

fn describe(approval: Approval, platform: Str, reference: Reference) -> Text {
  if reference is none { return label(reference) }
  found = approval.difference(platform, reference) else return "{label(reference)} (another size)"
  if found.changed_pixels == 0 { return "{label(reference)} (exact)" }

  pixels = found.changed_pixels.with_noun("pixel", "pixels")
  "{label(reference)} ({pixels} off by up to {found.largest_gap})"
}

fn label(reference: Reference) -> Text { reference?.first_bytes(12) else "no reference" }
