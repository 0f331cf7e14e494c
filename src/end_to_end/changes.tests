// Every change of chord is heard, even where the pattern rests.
import server/scenarios { CommandResult }
import ../samples { walking_vals }
import ./tool { plain_son, play, with_tool }

test "a new root on the pattern's rests is played, or marked and reported" with scenarios {
  text = "key: G\n| C . D7 | G . G7 | C . F | A7 | A7 . D |]\n"
  with_tool(() => {
    expect play(walking_vals, text) == CommandResult {
      stdout: """
        key: G
        | C   .   D7  | G   .   G7  | C   .   F    | A7      | A7  .   D   |]
        | C:q -:q D:q | G:q -:q -:q | C:q -:q ??:q | A:q -:h | E:q -:q D:q |]

        """,
      stderr: "bassline: stdin:2: Beto doesn't know F\n",
    }
  })
}

test "an added root lasts a beat of its meter, and runs treat it as the pattern's" with scenarios {
  three_styles = """
    style: lenta
    meter: 4/4
    pattern: root:q rest:q fifth:q rest:q
    run: step:q

    {plain_son}
    run: step:q

    style: seis
    meter: 6/8
    pattern: root:q. rest:q.
    run: step:e
    """

  text = """
    title: Uno
    key: G
    | G . . C | G |]

    title: Dos
    style: son
    key: G
    | G | C D7 . | G |]

    title: Tres
    style: seis
    key: G
    | G D7 | G // . |]

    """

  with_tool(() => {
    expect play(three_styles, text) == CommandResult {
      stdout: """
        title: Uno
        key: G
        | G   .   .    C   | G               |]
        | G:q -:q >B:q C:q | G:q -:q G:q -:q |]

        title: Dos
        style: son
        key: G
        | G            | C   D7  .   | G           |]
        | -:q G:q >B:q | C:q D:q A:q | -:q G:q G:q |]

        title: Tres
        style: seis
        key: G
        | G        D7            | G    // .       |]
        | G:q >E:e D:e -:e >F#:e | G:q. // G:e -:q |]

        """,
    }
  })
}
