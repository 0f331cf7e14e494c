// Which lines and labels are words, which are breaks, and which are refused.
import server/scenarios { CommandResult }
import ../samples { walking_vals }
import ./tool { play, with_tool }

const needs_bar_lines = "these chords need bar lines (a heading goes in brackets, as in [A])"

test "comments, labels and words that look like music are printed" with scenarios {
  above = "# Intro: G D7 G\n[A]\n| D7                 |\n"
  lyrics = "  // Ay, mi amor //\nCoro: La La La\n  . . .\n"
  with_tool(() => {
    expect play(walking_vals, "{above}{lyrics}| G |\n") == CommandResult {
      stdout: "{above}| D:q  >E:q  >F#:q   |\n{lyrics}| G       |\n| G:q -:h |\n",
    }
  })
}

test "music with no bar lines is refused, with its line's number" with scenarios {
  (text, line) = each(
    ("| G | D7 |\nN.C.\nPero sigo siendo el\n| G |\n", 2),
    ("Intro: G D7 G\n\n| G | D7 | G |\n", 1),
    ("| G | C |\n  ay  ay\nD7 . G //\n| G |\n", 3),
    ("| Sol | Do |\n\n[Puente] Re7 % NC\n| Sol |\n", 3),
  )
  with_tool(() => {
    expect play(walking_vals, text)
      == CommandResult { exit_code: 1, stderr: "bassline: stdin:{line}: {needs_bar_lines}\n" }
  })
}

test "no run crosses a labeled break, or a bar of N.C." with scenarios {
  with_tool(() => {
    expect play(walking_vals, "| G | D7 |\nCorte: //\n| G |\n") == CommandResult {
      stdout: """
        | G              | D7      |
        | G:q >F#:q >E:q | D:q -:h |
        Corte: //
        | G       |
        | G:q -:h |

        """,
    }

    expect play(walking_vals, "| D7 | N.C. |\n| G |\n") == CommandResult {
      stdout: "| D7      | N.C. |\n| D:q -:h | -:h. |\n| G       |\n| G:q -:h |\n",
    }
  })
}

test "no run crosses a label's break on a line of its own" with scenarios {
  with_tool(() => {
    expect play(walking_vals, "| G | D7 |\n[N.C.]\n| G |\n", student: "Luz") == CommandResult {
      stdout: """
        | G              | D7      |
        | G:q >F#:q >E:q | D:q -:h |
        [N.C.]
        | G       |
        | G:q -:h |

        """,
    }

    verse = "| D7 |\n// Coro:\n| G |\n"
    bridge = "Puente (N.C.):\n| D7 |\n[N.C.] Pero sigo siendo el\n| G |\n[//]\n| G |\n"
    expect play(walking_vals, "{verse}\n{bridge}", student: "Luz") == CommandResult {
      stdout: """
        | D7      |
        | D:q -:h |
        // Coro:
        | G       |
        | G:q -:h |

        Puente (N.C.):
        | D7      |
        | D:q -:h |
        [N.C.] Pero sigo siendo el
        | G       |
        | G:q -:h |
        [//]
        | G       |
        | G:q -:h |

        """,
    }
  })
}

test "lyrics, comments and refused lines aren't taken for a label's break" with scenarios {
  above = "| D7                   |\n"
  words = "  // Y dijo: adiós //\n# N.C.:\n[2] canta\n(N.C.)\nCoro:\n"
  with_tool(() => {
    expect play(walking_vals, "{above}{words}| G |\n", student: "Luz") == CommandResult {
      stdout: "{above}| D:q   >E:q   >F#:q   |\n{words}| G       |\n| G:q -:h |\n",
    }

    expect play(walking_vals, "| G | D7 |\n[N.C.] G D7\n| G |\n", student: "Luz")
      == CommandResult { exit_code: 1, stderr: "bassline: stdin:2: {needs_bar_lines}\n" }
  })
}

test "a label with an odd colon is a break, but N.C. after a heading isn't" with scenarios {
  lines = ["1:30 (N.C.):", "N.C. :", "[Coro] [N.C.]", "// //"]
  text = lines.map(line => "| G | D7 |\n{line}\n").join("") + "| G |\n"
  with_tool(() => {
    expect play(walking_vals, text) == CommandResult {
      stdout: """
        | G              | D7      |
        | G:q >F#:q >E:q | D:q -:h |
        1:30 (N.C.):
        | G              | D7      |
        | G:q >F#:q >E:q | D:q -:h |
        N.C. :
        | G              | D7             |
        | G:q >F#:q >E:q | D:q >E:q >F#:q |
        [Coro] [N.C.]
        | G              | D7      |
        | G:q >F#:q >E:q | D:q -:h |
        // //
        | G       |
        | G:q -:h |

        """,
    }
  })
}

test "one name, N.C. or // right before a colon is still a label" with scenarios {
  text = "La: | D7 |\n// A: | G |\n[La La La] | D7 |\n//: | G |\nN.C.: | D7 |\n"
  with_tool(() => {
    expect play(walking_vals, text) == CommandResult {
      stdout: """
        La: | D7      |
            | D:q -:h |
        // A: | G              |
              | G:q >F#:q >E:q |
        [La La La] | D7      |
                   | D:q -:h |
        //: | G       |
            | G:q -:h |
        N.C.: | D7      |
              | D:q -:h |

        """,
    }
  })
}

test "a stray colon after La, dots or // is refused" with scenarios {
  text = each(
    "|: Re | Sol |\nLa : |\n",
    "|: Re | Sol |\nLa . La : |\n",
    "|: G | D7 |\n. . . : |\n",
    "|: G | C |\nD7 //: |\n",
  )
  reason = "a colon makes these chords a label: write :| for a repeat, or [A B] for a label"
  with_tool(() => {
    scenarios.write_file("a.txt", text)
    scenarios.write_file("b.txt", "| G |\n")
    expect play(walking_vals, text, student: "Luz")
      == CommandResult { exit_code: 1, stderr: "bassline: stdin:2: {reason}\n" }
    expect play(walking_vals, "", student: "Luz", charts: "a.txt b.txt") == CommandResult {
      exit_code: 1,
      stdout: "| G       |\n| G:q -:h |\n",
      stderr: "bassline: a.txt:2: {reason}\n",
    }
  })
}
