// What class files and charts have in common.
import unicode

// Something to mend in a file. Lines count from 1.
pub data Mistake { line: Int, reason: Text }

pub fn is_comment(line: Str) -> Bool { unicode.trim(line).starts_with("#") }

// Splits a line such as "Style: vals" into its name, in lower case, and its value.
pub fn field(line: Str) -> (Text, Str)? {
  (name, some(value)) = line.cut(':') else return none
  (unicode.name_key(name), unicode.trim(value))
}
