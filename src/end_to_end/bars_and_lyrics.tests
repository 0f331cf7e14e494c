// How a line of bars is divided, and how the lyrics below it are widened.
import server/scenarios { CommandResult }
import ../samples { vals }
import ./tool { play, with_tool }

test "a bar that its symbols don't divide is refused, and the chart prints nothing" with scenarios {
  advice = "write one for each beat, with a dot to hold a chord, as in G . D7"
  with_tool(() => {
    expect play(vals, "| G |\n| G D7 |\n") == CommandResult {
      exit_code: 1,
      stderr: "bassline: stdin:2: 2 symbols don't divide a bar of 3/4: {advice}\n",
    }
  })
}

test "every verse is widened, with hyphens where a word is split" with scenarios {
  text = "| G | C | G |\n  Ay, ¿quién es?\n  cantando voy\n"
  with_tool(() => {
    expect play(vals, text) == CommandResult {
      stdout: """
        | G       | C       | G       |
        | G:q -:h | C:q -:h | G:q -:h |
          Ay,       ¿qui------én es?
          cant------ando       voy

        """,
    }
  })
}
