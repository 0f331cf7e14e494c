// Decides what a line of a chart is, from that line alone.
import unicode
import ./labels
import ./lines
import ./symbols { parse_symbol }
import ./tokens { Token }

pub table Setting | names: Str {
  title           | "title título titulo"
  style           | "style estilo"
  key             | "key tono"
  meter           | "meter time compás compas"
}

pub type LineKind =
  | blank
  | comment
  | setting(Setting, value: Str)  // Such as key: G.
  | bars(List<Token>)
  | stop             // A break on a line of its own, such as // or [N.C.].
  | heading          // Only a label in brackets, such as [Coro].
  | remark           // Other words that start with a bracket, which are never lyrics.
  | words            // These are lyrics if they're right below a line of bars.
  | unbarred_chords  // A mistake, as in G D7 G.
  | chords_in_label  // A mistake, as in C . D7 : |.

pub fn of(line: Str) -> LineKind {
  claim if result is :bars(_) { line.has('|') }

  text = unicode.trim(line)
  if setting_of(line) is some((setting, value)) {
    :setting(setting, value)
  } else if text.is_empty() {
    :blank
  } else if lines.is_comment(text) {
    :comment
  } else if line.has('|') {
    written = tokens.split(line)
    if written.any(token => token.kind is :label and hides_chords(token.text)) {
      :chords_in_label
    } else {
      :bars(written)
    }
  } else {
    without_bar_lines(text)
  }
}

fn setting_of(line: Str) -> (Setting, Str)? {
  (name, value) = try lines.field(line)
  (try Setting.all.first_where(setting => setting.names.words().has(name)), value)
}

fn without_bar_lines(text: Str) -> LineKind {
  claim result is not :bars(_)

  words = unicode.words(labels.text_after(text))
  if needs_bar_lines(words) {
    :unbarred_chords
  } else if (not words.is_empty() and words.all(word => word == "//")) or has_break_label(text) {
    :stop
  } else if not text.starts_with("[") {
    :words
  } else if words.is_empty() {
    :heading
  } else {
    :remark
  }
}

// Says whether to pass these on as words would drop music unnoticed. "La La La" is sung, though,
// and dots and slashes alone have nothing to play.
fn needs_bar_lines(words: [Str]) -> Bool {
  words.all(word => is_chart_symbol(word))
    and words.any(word => word.lower_ascii() is not "la" | "." | "//")
}

// "A:" and "// A:" name a section, but "C . D7:", "La :" and "D7 //:" are music.
fn hides_chords(label: Str) -> Bool {
  words = unicode.words(label.trim_suffix(":"))
  if not words.all(word => is_chart_symbol(word)) { return false }

  match words.filter(word => word != "//") {
    [] => false
    [name] if parse_symbol(name) is :chord(_) | :silence => not label.ends_with("{name}:")
    else => true
  }
}

fn is_chart_symbol(word: Str) -> Bool { word == "//" or parse_symbol(word) is not none }

// A lyric may have a colon too, as in "// Y dijo: adiós //". So on a line with no bar lines, a
// label only counts as a break if it's in brackets, or is the whole line.
fn has_break_label(text: Str) -> Bool {
  if text.starts_with("[") {
    return labels.at_start(text) is some(label) and holds_break(label)
  }

  text.ends_with(":") and labels.at_start(text) == text and holds_break(text)
}

// A label is all that comes before its colon, so in "// Coro: | G |" it has taken in a break.
pub fn holds_break(label: Str) -> Bool {
  words = unicode.split_where(label, c => c != '.' and not unicode.is_letter(c))
  label.contains("//") or words.any(word => parse_symbol(word.trim_chars(".")) is :silence)
}
