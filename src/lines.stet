// What class files and charts have in common.
import unicode

// Something to mend in a file. Lines count from 1.
pub data Mistake { line: Int, reason: Text }

// Returns the lines as an editor shows them. Any of them may start with a byte order mark, if files
// were joined.
pub fn split(text: Str) -> List<Str> {
  text.lines()
    .map(line => unicode.split_suffix_where(line, ends_line).0)
    .flat_map(line => unicode.split_where(line, ends_line))
    .map(line => line.trim_prefix("\u{feff}"))
}

// Word processors use these as well as LF. Right before an LF, they add no line.
fn ends_line(c: Char) -> Bool { c is '\r' | '\u{b}' | '\u{85}' | '\u{2028}' | '\u{2029}' }

pub fn is_comment(line: Str) -> Bool { unicode.trim(line).starts_with("#") }

// Splits a line such as "Style: vals" into its name, in lower case, and its value.
pub fn field(line: Str) -> (Text, Str)? {
  (name, some(value)) = line.cut(':') else return none
  (unicode.name_key(name), unicode.trim(value))
}
