// Stops and endings.
import server/scenarios { CommandResult, run_command }
import ../samples { vals }
import ./tool { plain_son, play, ranchera, vals_with_figures, with_tool }

test "the band stops at // and N.C., but plays up to a double bar" with scenarios {
  text = """
    key: G
    | G | G // | C . D7 // | G | G | N.C. |
    | G | G || D7 | D7 :| D7 | G |]

    """

  with_tool(() => {
    expect play(vals_with_figures, text) == CommandResult {
      stdout: """
        key: G
        | G       | G           // | C   .   D7      // | G       | G           | N.C. |
        | G:q -:h | G:q G:q -:q // | C:q -:q D:e -:e // | G:q -:h | G:q G:q -:q | -:h. |
        | G       | G       || D7      | D7      :| D7             | G           |]
        | G:q -:h | D:q -:h || D:q -:h | A:q -:h :| D:q >E:q >F#:q | G:q D:q G:q |]

        """,
    }
  })
}

test "a stop counts wherever it's written, and only the last chord takes an ending" with scenarios {
  text = """
    key: G
    | D7             ||
      llores

    # todos
    Corte: //
    | C |
    [N.C.] | G . // D7 | % | G | G |]
    | G // | N.C. |

    """

  with_tool(() => {
    expect play(vals_with_figures, text) == CommandResult {
      stdout: """
        key: G
        | D7             ||
        | D:q  D:q  -:q  ||
          llores

        # todos
        Corte: //
        | C           |
        | C:q C:q -:q |
        [N.C.] | G   .   // D7  | %           | G       | G       |]
               | G:q G:q // D:q | G:q G:q D:q | G:q -:h | D:q -:h |]
        | G           // | N.C. |
        | G:q D:q G:q // | -:h. |

        """,
    }
  })
}

test "each song ends on a figure that fits, in its bar's style and with known notes"
    with scenarios {
  slow = """
    style: lenta
    meter: 4/4
    pattern: root:q rest:q fifth:q rest:q
    run: step:q
    ending: root:q fifth:q root:q
    """

  text = """
    title: Uno
    | D7 . G |]

    title: Dos
    | A |]

    title: Tres
    | F |]

    title: Cuatro
    | G // |
    style: lenta
    | G // | D7 G |]

    """

  both = "{vals_with_figures}\n\n{slow}"
  with_tool(() => {
    expect play(both, text, student: "Carla") == CommandResult {
      stdout: """
        title: Uno
        | D7  .   G       |]
        | D:q -:q G:e -:e |]

        title: Dos
        | A           |]
        | A:q A:q A:q |]

        title: Tres
        | F             |]
        | ??:q C:q ??:q |]

        title: Cuatro
        | G           // |
        | G:q G:q -:q // |
        style: lenta
        | G               // | D7       G       |]
        | G:q -:q D:q -:q // | D:q >A:q G:q -:q |]

        """,
      stderr: "bassline: stdin:8: Carla doesn't know F\n",
    }
  })
}

test "a run lands on a figure that opens with its root, but not with a rest" with scenarios {
  son = """
    {plain_son}
    stop: rest:q root:e rest:e
    run: step:q
    ending: root:q fifth:q root:q
    """

  with_tool(() => {
    expect play(son, "key: G\n| G | C // | D7 | G |]\n") == CommandResult {
      stdout: """
        key: G
        | G           | C               // | D7            | G           |]
        | -:q G:q D:q | -:q C:e -:e -:q // | -:q D:q >F#:q | G:q D:q G:q |]

        """,
    }
  })
}

test "a wrong figure is a mistake in the class file, at its line" with scenarios {
  (figures, mistake) = each(
    (
      "stop: rest:q root:q\nending: root:q fifth:q rest:q",
      "5: the ending's first and last notes have to be the root",
    ),
    ("stop: root:h root:h", "4: the stop lasts 16 sixteenths, but a bar of 3/4 has 12"),
  )
  with_tool(() => {
    expect play("{vals}\n{figures}", "| G |\n")
      == CommandResult { exit_code: 2, stderr: "bassline: class.txt:{mistake}\n" }
  })
}

const example_class: [u8] = embed "../../examples/class.txt"

test "each style of examples/class.txt has a stop and an ending" with scenarios {
  (style, row) = each(
    ("ranchera valseada", "| G:q -:h // | G:q D:q G:q |"),
    ("ranchera lenta", "| G:q -:h. // | G:q D:q G:q -:q |"),
    ("polka", "| G:e -:q. // | G:e D:e G:e -:e |"),
    ("bolero", "| G:q -:h. // | G:q D:q G:h |"),
    ("son", "| G:q -:h // | G:q D:q G:q |"),
  )
  with_tool(() => {
    scenarios.write_file("example", example_class)
    printed = run_command("-c example -s Ana --style '{style}'", input: "| G // | G |")
    expect printed.stdout.lines()[1] == row
  })
}

test "a figure takes the whole part of chords that differ only in an added note" with scenarios {
  text = "| D7 . D9 // | D . D7 // | G . G6 |]\n"
  with_tool(() => {
    expect play(ranchera, text) == CommandResult {
      stdout: """
        | D7  .   D9 // | D   .   D7  // | G   .   G6  |]
        | D:q -:h    // | D:q -:q D:q // | G:q D:q G:q |]

        """,
    }
  })
}
