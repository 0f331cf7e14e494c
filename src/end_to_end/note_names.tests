// How fifths and steps are named.
import server/scenarios { CommandResult }
import ../samples { walking_vals }
import ./tool { plain_son, play, vals_with_figures, with_tool }

test "a step has a name that a beginner can read" with scenarios {
  with_tool(() => {
    expect play(walking_vals, "key: A#\n| A# | D# |\n", student: "Luz") == CommandResult {
      stdout: """
        key: A#
        | A#             | D#       |
        | A#:q >C:q >D:q | D#:q -:h |

        """,
    }
  })
}

test "a fifth has a name that a beginner can read, and other notes print as written"
    with scenarios {
  text = "| A# | Baug | Ebdim | La# | E#aug |\n| Gbdim | Cbdim | Fb | C#/E# | G |\n"
  with_tool(() => {
    expect play(plain_son, text, student: "Luz") == CommandResult {
      stdout: """
        | A#           | Baug        | Ebdim        | La#            | E#aug         |
        | -:q A#:q F:q | -:q B:q G:q | -:q Eb:q A:q | -:q La#:q Fa:q | -:q E#:q C#:q |
        | Gbdim        | Cbdim        | Fb           | C#/E#         | G           |
        | -:q Gb:q C:q | -:q Cb:q F:q | -:q Fb:q B:q | -:q E#:q E#:q | -:q G:q G:q |

        """,
    }
  })
}

test "a fifth is named for itself, even if the bass note has its pitch" with scenarios {
  with_tool(() => {
    printed = play(vals_with_figures, "| A#/E# |\n", student: "Luz")
    expect printed.stdout.lines()[1] == "| A#:q F:q A#:q |"
  })
}

test "a step on its chord's root prints as that root does" with scenarios {
  with_tool(() => {
    printed = play(walking_vals, "key: F#\n| E#dim | F# |\n", student: "Luz")
    expect printed.stdout.lines()[2] == "| E#:q >D#:q >E#:q | F#:q -:h |"
  })
}
