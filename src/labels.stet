// Finds the label that a line starts with, such as "Intro:" or "[Intro]". There are two readings,
// which agree on a label in brackets, and differ in which colon ends any other:
//
//     The line         `at_start`       `text_after`
//     Intro: G D7      Intro:           G D7
//     Intro:G D7       none             G D7
//     1:30 (N.C.):     1:30 (N.C.):     30 (N.C.):

// Returns the label, with its colon. That colon has to end a word, so that it can't be part of :|
// or of 1:30. The text has no space at its start.
pub fn at_start(text: Str) -> Str? {
  before_bars = text.cut('|').0
  if text.starts_with("[") {
    end = (try before_bars.find(']')) + 1
    return text[..if has_closing_colon(text, end) { end + 1 } else { end }]
  }

  var end = 0
  while before_bars[end..].find(':') is some(skipped) {
    end += skipped + 1
    if has_closing_colon(text, end - 1) { return text[..end] }
  }

  none
}

fn has_closing_colon(text: Str, at: Size) -> Bool {
  if text.get(at) != ':' { return false }
  next = text[at + 1..].chars.first() else return true
  next.is_space()
}

// Returns what follows the label, or all of the text if it has none. This is for finding music on a
// line with no bar lines, where there's no :| to fear. So any colon ends the label, and the chords
// of "Intro:G D7" can't hide in it. The text has no space at its start.
pub fn text_after(text: Str) -> Str {
  after = if text.starts_with("[") { text.cut(']').1 } else { text.cut(':').1 }
  after?.trim_prefix(":") else text
}
