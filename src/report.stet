// Tells the user which references were added, shared, moved or removed, and which images are
// damaged.
import unicode
import ./approval { Approval }
import ./journal { Journal }
import ./scene { Scene }
import ./tree { Override, Reference }

// One platform, before and after the approval.
type Entry {
  name: Text,
  is_follower: Bool,  // a group or an heir, which may move without a picture
  old_reference: Reference,
  reference: Reference,
  override: Override,
}

// `end` is the scene as the run leaves it, or as a dry run would.
pub fn render(approval: Approval, journal: Journal, end: Scene) -> Text {
  entries = compare(approval, journal, end)
  var rows = List<List<Text>>(), removals = List<List<Text>>()
  for entry in entries {
    is_written = journal.changes.has((entry.name, entry.override))
    if approval.has_picture(entry.name) {
      rows.push(pictured_row(approval, journal, entries, entry))
    } else if entry.is_follower and entry.reference != entry.old_reference {
      before = damaged_label(journal, entry.old_reference) else label(entry.old_reference)
      rows.push(["moved", entry.name, label(entry.reference), "was {before}"])
    } else if is_written and entry.override is :own(_) {
      rows.push(["pinned", entry.name, label(entry.reference)])
    }

    if is_written and entry.override is :inherit {
      removals.push(["removed", "override of {entry.name}"])
    }
  }

  for id in journal.deletions.difference(end.images) {
    removals.push(["removed", "image {label(id)}"])
  }

  unicode.format_table(rows, [])
    + unicode.format_table(removals, [])
    + damage_lines(approval, journal, entries)
}

// An image that's no longer used gets no line here, and nor does one that a colleague has repaired.
fn damage_lines(approval: Approval, journal: Journal, entries: [Entry]) -> Text {
  var lines = ""
  for id in journal.damaged.keys().sorted() {
    users = entries.filter(entry => entry.reference == id).map(entry => entry.name)
    if users.is_empty() { continue }

    if journal.repairs.has(id) {
      lines.add("repaired  image {label(id)}\n")
    } else if not approval.has_verified(id) {
      lines.add("damaged  image {label(id)}  {users.sorted().join(", ")}\n")
    }
  }

  lines
}

fn compare(approval: Approval, journal: Journal, end: Scene) -> List<Entry> {
  Journal { start, groups, .. } = journal
  old_references = start.references()
  references = end.references()
  List.filled_by(end.tree.size(), platform => {
    name = end.tree.nodes[platform].name
    at_start = if start.tree.find(name) is some(at) { old_references[at] } else { none }
    Entry {
      name,
      is_follower: groups.has(name) or approval.heir_names.has(name),
      old_reference: if groups.has(name) { groups[name] } else { at_start },
      reference: references[platform],
      override: end.overrides[platform],
    }
  })
}

fn pictured_row(
  approval: Approval,
  journal: Journal,
  entries: [Entry],
  entry: Entry,
) -> List<Text> {
  now = describe(approval, entry.name, entry.reference)
  if entry.reference == entry.old_reference { return ["kept", entry.name, now] }

  verb = if is_added_for(approval, entries, entry) { "added" } else { "shared" }
  before = damaged_label(journal, entry.old_reference)
    else describe(approval, entry.name, entry.old_reference)
  [verb, entry.name, now, "was {before}"]
}

// A new image counts as added for the picture that it's closest to, and as shared for the rest.
fn is_added_for(approval: Approval, entries: [Entry], entry: Entry) -> Bool {
  if entries.any(other => other.old_reference == entry.reference) { return false }

  users = entries.filter(other => other.reference == entry.reference and not other.is_follower)
  if users.any(user => not approval.has_picture(user.name)) { return false }

  closest = users.min_by(user => {
    found = approval.difference(user.name, user.reference) else panic("it's a match")
    found.changed_pixels
  })

  closest?.name == entry.name
}

fn describe(approval: Approval, platform: Str, reference: Reference) -> Text {
  if reference is none { return label(reference) }
  found = approval.difference(platform, reference) else return "{label(reference)} (another size)"
  if found.changed_pixels == 0 { return "{label(reference)} (exact)" }

  pixels = found.changed_pixels.with_noun("pixel", "pixels")
  "{label(reference)} ({pixels} off by up to {found.largest_gap})"
}

fn damaged_label(journal: Journal, reference: Reference) -> Text? {
  if journal.damaged.has(try reference) { "{label(reference)} (damaged)" } else { none }
}

fn label(reference: Reference) -> Text { reference?.first_bytes(12) else "no reference" }
