// Prints a pair's layouts side by side, for each version.
import unicode
import ./align { Row }
import ./findings { Comparison, Finding }
import ./layout { Count, Field, Meaning, Site, Step, version_name }
import ./offsets

pub fn of(finding: Finding) -> Text {
  var writer_versions = Presence {}, reader_versions = Presence {}
  for comparison in finding.comparisons {
    writer_versions.add(comparison.version, comparison.writer)
    reader_versions.add(comparison.version, comparison.reader)
  }

  var text = "{finding.writer} and {finding.reader}: {finding.outcome().label}\n"
  for comparison in finding.comparisons {
    text += "\nVersion {comparison.version}: {headline(comparison)}\n"
    text += side_by_side(
      comparison.rows,
      cells(comparison.writer, writer_versions),
      cells(comparison.reader, reader_versions),
    )
    text += doubts("writer", comparison.writer) + doubts("reader", comparison.reader)
  }

  text
}

fn headline(comparison: Comparison) -> Text {
  starts = offsets.of(comparison.writer)
  match comparison.verdict() {
    :agree => if starts[comparison.writer.size] is some(bits) {
      "the layouts match, and are {bits} bits long"
    } else {
      "the layouts match, and their length varies"
    }
    :differ(at) => "the first difference is {position(starts, at)}: {labels(comparison.rows[at])}"
    :unclear(at) => "can't tell what happens {position(starts, at)}"
  }
}

// Up to the first difference, the two layouts have the same offsets.
fn position(starts: [Size?], at: Size) -> Text {
  if starts[at] is some(bit) { "at bit {bit}" } else { "at the row marked >" }
}

fn labels(row: Row) -> Text { row.marks.map(mark => mark.label).join(", ") }

fn side_by_side(rows: [Row], writer: [List<Text>], reader: [List<Text>]) -> Text {
  gap: List<Text> = ["", "", "", ""]
  var lines: List<List<Text>> = [
    ["", "bit", "writer", "size", "line", "|", "bit", "reader", "size", "line"],
  ]
  first_marked = rows.find_where(row => not row.marks.is_empty())
  for at, row in rows {
    var line: List<Text> = [
      if at == first_marked { ">" } else if row.marks.is_empty() { " " } else { "!" },
    ]
    line.extend(if row.writer is some(step) { writer[step] } else { gap })
    line.push("|")
    line.extend(if row.reader is some(step) { reader[step] } else { gap })
    line.push(labels(row))
    lines.push(line)
  }

  unicode.format_table(lines, [:left, :right, :left, :left, :left, :left, :right])
}

// The offset, subject, size and source line of each step.
fn cells(steps: [Step], presence: Presence) -> List<List<Text>> {
  starts = offsets.of(steps)
  var all = List<List<Text>>(), depth = 0
  for at, step in steps {
    if step.shape is :end(_) { depth -= 1 }
    all.push([
      if starts[at] is some(bit) and step.shape is not :end(_) { "{bit}" } else { "" },
      "{"  ".repeat(depth)}{subject(step)}{presence.note(step)}",
      if step.shape is :field(field) {
        size(field)
      } else if step.is_uneven {
        "varies"
      } else {
        ""
      },
      if step.shape is :end(_) { "" } else { place(step.site) },
    ])
    if step.shape is :repeat(_) { depth += 1 }
  }

  all
}

fn doubts(side: Str, steps: [Step]) -> Text {
  var lines = Set<Text>()
  for step in steps {
    if step.doubt() is some(reason) {
      lines.add("   {place(step.site)}, in the {side}: {reason}\n")
    }
  }

  lines.keys().join("")
}

fn place(site: Site) -> Text { "{site.file}:{site.line}" }

pub fn subject(step: Step) -> Text {
  match step.shape {
    :field(field) => holding(field.meaning)
    :repeat(count) => "repeat {amount(count)} \{"
    :end(_) => "}"
    :refusal => "(refuses)"
    :unknown(_) => "?"
  }
}

fn holding(meaning: Meaning) -> Text {
  match meaning.content {
    :value(names, none) => listed(names, meaning.inverted)
    :value([], some(constant)) => "= {constant}"
    :value(names, some(constant)) => "{listed(names, meaning.inverted)} = {constant}"
    :version(constant) => "{version_name} = {constant}"
    :filler => "(unused)"
    :overwritten => "(overwritten)"
    :unknown(_) => "?"
  }
}

fn listed(names: [Text], inverted: [Text]) -> Text {
  names.map(name => if inverted.has(name) { "!{name}" } else { name }).join(", ")
}

fn amount(count: Count) -> Text {
  match count {
    :fixed(number) => "{number}"
    :field(names) => if names.is_empty() { "?" } else { names.join(", ") }
    :unwritten(name) => "{name} (not written)"
  }
}

pub fn size(field: Field) -> Text {
  width = match field.width {
    :bits(bits) => "{bits}"
    :bytes(count) => "8 * {amount(count)}"
    :delimited(encoding) => encoding
    :up_to(boundary) => "to {boundary}"
  }

  if field.order is :unordered { width } else { "{width} {field.order.name}" }
}

// Which versions each of one function's steps is in.
type Presence { versions: List<Int> = [], by_step: Map<Text, List<Int>> = Map() }

fn Presence.add(edit self, version: Int, steps: [Step]) {
  if steps.any(step => step.shape is :refusal) { return }
  @versions.push(version)
  for step in steps {
    @by_step.get_or_insert(identity(step), []).push_unique(version)
  }
}

// Marks a part that only some versions have.
fn Presence.note(self, step: Step) -> Text {
  versions = @by_step.get(identity(step)) else return ""
  if versions == @versions or step.shape is :end(_) { return "" }
  " [{versions.map(version => "v{version}").join(" ")}]"
}

// A named field's constant is left out, since the version's own field has another in each version.
fn identity(step: Step) -> Text {
  match step.content() {
    some(:value([name, ..], _)) => "{place(step.site)} {name}"
    some(:version(_)) => "{place(step.site)} {version_name}"
    else => "{place(step.site)} {subject(step)}"
  }
}
