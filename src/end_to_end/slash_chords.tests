// The bass notes of slash chords.
import server/scenarios { CommandResult }
import ../samples { bolero, vals, walking_vals }
import ./tool { plain_son, play, ranchera, vals_with_figures, with_tool }

test "a slash chord's bass note takes the place of the pattern's roots and fifths" with scenarios {
  text = "| C | G/B | Am | D7/F# | G |\n"
  with_tool(() => {
    expect play(bolero, text) == CommandResult {
      stdout: """
        | C           | G/B         | Am          | D7/F#          | G           |
        | C:h G:q C:q | B:h B:q B:q | A:h E:q A:q | F#:h F#:q F#:q | G:h G:q G:q |

        """,
    }
  })
}

test "a new bass note on the pattern's rests gets its beat" with scenarios {
  text = "| G . G/B | C . D7/F# | G/B . G | G |\n"
  with_tool(() => {
    expect play(vals, text) == CommandResult {
      stdout: """
        | G   .   G/B | C   .   D7/F# | G/B .   G   | G       |
        | G:q -:q B:q | C:q -:q F#:q  | B:q -:q G:q | G:q -:h |

        """,
    }
  })
}

test "a held bass note isn't a change, and G/G is plain G" with scenarios {
  text = "| G/B | % | . . G7/B | G | G/G | D7 |\n"
  with_tool(() => {
    expect play(vals, text) == CommandResult {
      stdout: """
        | G/B     | %       | .   .   G7/B | G       | G/G     | D7      |
        | B:q -:h | B:q -:h | B:q -:q -:q  | G:q -:h | D:q -:h | D:q -:h |

        """,
    }
  })
}

test "a run that leaves a slash chord starts on its bass note" with scenarios {
  text = "| G/B | C | G |\n"
  with_tool(() => {
    expect play(walking_vals, text) == CommandResult {
      stdout: """
        | G/B           | C             | G       |
        | B:q >A:q >B:q | C:q >B:q >A:q | G:q -:h |

        """,
    }
  })
}

test "an unknown bass note gives way to the chord, and a known one needs no root" with scenarios {
  text = "| G/B | Em/G | Em/B | G G/B | C |\n"
  with_tool(() => {
    expect play(bolero, text, student: "Carla") == CommandResult {
      stdout: """
        | G/B         | Em/G        | Em/B           | G   G/B     | C           |
        | G:h D:q G:q | G:h G:q G:q | ??:h ??:q ??:q | G:h G:q G:q | C:h C:q C:q |

        """,
      stderr: "bassline: stdin:1: Carla doesn't know E\n",
    }
  })
}

test "a bass note is spelled as written, and named as its chord is" with scenarios {
  text = "| Sol/Si | Do/E | D7/Fa# | D/Gb | G/B |\n"
  with_tool(() => {
    expect play(plain_son, text) == CommandResult {
      stdout: """
        | Sol/Si        | Do/E          | D7/Fa#        | D/Gb          | G/B         |
        | -:q Si:q Si:q | -:q Mi:q Mi:q | -:q F#:q F#:q | -:q Gb:q Gb:q | -:q B:q B:q |

        """,
    }
  })
}

test "stops and endings ignore the slash" with scenarios {
  text = "| G/B | G/B // | D7/F# . D7 || G/D |]\n"
  with_tool(() => {
    expect play(ranchera, text) == CommandResult {
      stdout: """
        | G/B     | G/B     // | D7/F# .   D7  || G/D         |]
        | B:q -:h | G:q -:h // | F#:q  -:q D:q || G:q D:q G:q |]

        """,
    }
  })
}

test "a figure under a slash chord needs the root, and a run may land on it" with scenarios {
  text = "key: G\n| Em/G | Em/G // | G . G/B // | D7 | G/B |]\n"
  with_tool(() => {
    expect play(vals_with_figures, text, student: "Ana") == CommandResult {
      stdout: """
        key: G
        | Em/G    | Em/G          // | G   .   G/B     // | D7            | G/B         |]
        | G:q -:h | ??:q ??:q -:q // | G:q -:q G:e -:e // | D:q >B:q >A:q | G:q D:q G:q |]

        """,
      stderr: "bassline: stdin:2: Ana doesn't know E\n",
    }
  })
}
