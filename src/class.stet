// The teacher's class file, which has the song styles and the notes that each student knows.
import unicode
import ./lines { Mistake }
import ./notes { Pitch }
import ./rhythm
import ./styles { Style }

pub data Student { name: Text, known: List<Pitch> }

// Both are keyed by `unicode.name_key`.
pub type Class { styles: Map<Text, Style> = Map(), students: Map<Text, Student> = Map() }

pub fn Class.style(self, name: Str) -> read Style? { @styles.get(unicode.name_key(name)) }

pub fn Class.student(self, name: Str) -> read Student? { @students.get(unicode.name_key(name)) }

pub fn Class.no_such_style(self, name: Str) -> Text {
  not_found("style", name, @styles.map((_, style) => style.name))
}

pub fn Class.no_such_student(self, name: Str) -> Text {
  not_found("student", name, @students.map((_, student) => student.name))
}

fn not_found(kind: Str, name: Str, names: [Text]) -> Text {
  others = if names.is_empty() { "none" } else { names.join(", ") }
  "the class file has no {kind} \"{name}\" (it has {others})"
}

type Field { line: Int, name: Text, value: Text }

// A "style:" or a "student:" line, with the lines that follow it.
type Entry { opening: Field, fields: List<Field> = [] }

pub fn parse(text: Str) -> Class {
  var class = Class {}
  for entry in split_entries(text) {
    opening = entry.opening
    if opening.value.is_empty() { fail opening.mistake("the {opening.name} needs a name") }

    key = unicode.name_key(opening.value)
    is_style = opening.name == "style"
    is_taken = if is_style { class.styles.has(key) } else { class.students.has(key) }
    if is_taken {
      fail opening.mistake("there's already a {opening.name} \"{opening.value}\"")
    }

    if is_style {
      class.styles[key] = parse_style(entry)
    } else {
      class.students[key] = parse_student(entry)
    }
  }

  class
}

fn split_entries(text: Str) -> List<Entry> {
  var entries = List<Entry>()
  for index, line in lines.split(text) {
    if unicode.trim(line).is_empty() or lines.is_comment(line) { continue }

    (name, value) = lines.field(line)
      else fail Mistake { line: index + 1, reason: "expected a line such as \"style: vals\"" }

    field = Field { line: index + 1, name, value }
    if name == "style" or name == "student" {
      entries.push(Entry { opening: field })
    } else {
      edit entry = entries.last() else fail field.mistake("a style or a student has to come first")
      entry.fields.push(field)
    }
  }

  entries
}

fn parse_style(entry: Entry) -> Style {
  entry.allow_only(["meter", "pattern", "run", "stop", "ending"])
  written = entry.single("meter")
  meter = rhythm.parse_meter(written.value)
    else fail written.mistake("\"{written.value}\" isn't a meter such as 3/4 or 6/8")

  pattern = entry.single("pattern")
  var style = Style(entry.opening.value, meter, pattern.value) catch e {
    fail pattern.mistake(e.reason)
  }

  for field in entry.fields {
    {
      if field.name == "run" { style.add_run(field.value) }
      if field.name == "stop" { style.add_stop(field.value) }
      if field.name == "ending" { style.add_ending(field.value) }
    } catch e {
      fail field.mistake(e.reason)
    }
  }

  style
}

// A student may have any number of "knows:" lines, such as one for each lesson.
fn parse_student(entry: Entry) -> Student {
  entry.allow_only(["knows"])
  var known = List<Pitch>()
  for field in entry.fields {
    names = field.value.replace(",", " ")
    for name in unicode.words(names) {
      note = notes.parse(name) else fail field.mistake("\"{name}\" isn't a note such as F# or Sol")
      known.push_unique(note.pitch)
    }
  }

  Student { name: entry.opening.value, known }
}

fn Entry.allow_only(self, names: [Str]) {
  if @fields.first_where(field => not names.has(field.name)) is some(other) {
    fail other.mistake("a {@opening.name} has no \"{other.name}\" (it has {names.join(", ")})")
  }
}

fn Entry.single(self, name: Str) -> Field {
  found = @fields.filter(field => field.name == name)
  if found.get(1) is some(second) { fail second.mistake("the {name} is given twice") }
  found.first() else fail @opening.mistake("the {@opening.name} needs a \"{name}:\" line")
}

fn Field.mistake(self, reason: Str) -> Mistake { Mistake { line: @line, reason } }
