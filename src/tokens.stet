// Splits a line of bars into its symbols, and says where each one stands on the page.
import unicode
import ./labels

pub type Kind =
  | label           // "Intro:" or "[Intro]" at the start of the line.
  | plain_bar_line  // | or |:
  | break_line      // A bar line that's also a break: || or |] or :|
  | break_sign      // //
  | symbol          // A chord, or anything else that takes time.

// Columns count from 0, by the width that text takes in a terminal.
pub data Token { kind: Kind, text: Text, column: Int }

const tab_width = 8

pub fn expand_tabs(line: Str) -> Text {
  var expanded = "", column = 0
  for index, piece in line.split('\t').list() {
    if index > 0 {
      spaces = tab_width - column % tab_width
      expanded.add(" ".repeat(spaces))
      column += spaces
    }

    expanded.add(piece)
    column += unicode.display_width(piece)
  }

  expanded
}

pub fn split(written: Str) -> List<Token> {
  line = expand_tabs(written)
  var tokens = List<Token>(), rest = line[..], column = 0
  loop {
    (blank, start) = unicode.split_prefix_where(rest, c => c.is_space())
    if start.is_empty() { return tokens }

    column += unicode.display_width(blank)
    label = if tokens.is_empty() { labels.at_start(start) } else { none }
    text = label else word_at(start)
    tokens.push(Token { kind: if label is none { kind_of(text) } else { :label }, text, column })
    column += unicode.display_width(text)
    rest = start[text.size..]
  }
}

// A bar line needs no spaces around it.
fn word_at(text: Str) -> Str {
  is_bar_line = is_in_bar_line(Char(text[0]))
  unicode.split_prefix_where(text, c => not c.is_space() and is_in_bar_line(c) == is_bar_line).0
}

fn is_in_bar_line(c: Char) -> Bool { c is '|' | ':' | ']' }

fn kind_of(word: Str) -> Kind {
  match word {
    "|" | "|:" => :plain_bar_line
    "//" => :break_sign
    else => if word.has('|') { :break_line } else { :symbol }
  }
}
