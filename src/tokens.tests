fn described(line: Str) -> List<Text> {
  split(line).map(token => "{token.column} {token.kind.name} {token.text}")
}

expect described("|G  D7// // |")
  == ["0 plain_bar_line |", "1 symbol G", "4 symbol D7//", "9 break_sign //", "12 plain_bar_line |"]

expect described("|: G:|") == ["0 plain_bar_line |:", "3 symbol G", "4 break_line :|"]
expect described("Canción 2: G |") == ["0 label Canción 2:", "11 symbol G", "13 plain_bar_line |"]
expect described("[Intro] | G") == ["0 label [Intro]", "8 plain_bar_line |", "10 symbol G"]
expect described("G♭\t|\u{a0}C") == ["0 symbol G♭", "8 plain_bar_line |", "10 symbol C"]
expect split(each("||", "|]", ":||", "||:", ":|:")).map(token => token.kind) == [:break_line]

test "any line splits into tokens that stand in order" (line: Text) {
  expect split(line).map(token => token.column).is_sorted()
}
