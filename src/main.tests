// These tests run the real main on a simulated machine.
import server/scenarios { CommandResult, run_command, start_command }
import ./end_to_end/tool { plain_son, play, vals_with_figures, with_tool }
import ./samples { bolero, class_file, vals, walking_vals }

const song = """
  title: Dos
  style: polka

  | G     | D7    ||
    Canta  y no llores
  """

const song_sheet = """
  title: Dos
  style: polka

  | G               | D7              ||
  | G:e -:e D:e -:e | D:e -:e D:e -:e ||
    Canta            y no llores

  """

fn with_files(scene: fn()) {
  scenarios.run(
    main,
    autostart: false,
    files: [("class", class_file), ("song", song), ("bad", "style: vals\n| H |")],
    scene,
  )
}

test "a chart is read from a file or from standard input" with scenarios {
  with_files(() => {
    printed = CommandResult { stdout: song_sheet }
    expect run_command("--class class --student Ana song") == printed
    expect run_command("-c class -s ana", input: song) == printed
    expect run_command("-c class -s ana -", input: "\u{feff}" + song.replace("\n", "\r\n"))
      == printed
    expect run_command("--help").stdout.contains("usage")
  })
}

test "notes are named as their chords are, and stand under their beats" with scenarios {
  with_files(() => {
    expect run_command("-c class -s Luz --style bolero", input: "| Lam . . E7 | % |").stdout == """
      | Lam  . .    E7  | %             |
      | La:h   Mi:q E:q | La:h Mi:q E:q |

      """
  })
}

test "impossible spots are marked and reported" with scenarios {
  with_files(() => {
    expect run_command("-c class -s Ana --style slow", input: "\n| F | G | Em | F |")
      == CommandResult {
        stdout: "\n| F    | G   | Em   | F    |\n| ??:w | G:w | ??:w | ??:w |\n",
        stderr: "bassline: stdin:2: Ana doesn't know F, E\n",
      }
  })
}

test "a bad chart prints nothing, and the others still print" with scenarios {
  with_files(() => {
    expect run_command("-c class -s Ana bad song song") == CommandResult {
      exit_code: 1,
      stdout: "{song_sheet}\n{song_sheet}",
      stderr: "bassline: bad:2: \"H\" isn't a chord\n",
    }
  })
}

fn expect_refused(arguments: Str, message: Str) {
  expect run_command(arguments) == CommandResult { exit_code: 2, stderr: "bassline: {message}\n" }
}

test "a mistake in the options, the class file or a file's name exits with 2" with scenarios {
  with_files(() => {
    scenarios.write_file("latin", [0x63, 0xf3, 0x6e])
    expect_refused("-c class -s Ana x", "x: no such file or folder")
    expect_refused("-c class -s Ana latin", "latin: save this file as UTF-8")
    expect_refused("-c class -s Eva", "the class file has no student \"Eva\" (it has Ana, Luz)")
    names = "vals, polka, bolero, son, slow, walking vals, walking bolero, walking son"
    expect_refused(
      "-c class -s Ana --style x",
      "the class file has no style \"x\" (it has {names})",
    )
    expect_refused("-c bad -s Ana", "bad:2: expected a line such as \"style: vals\"")
    expect run_command("song").exit_code == 2
  })
}

test "a reader that goes away ends the tool with 141" with scenarios {
  with_files(() => {
    process = start_command("-c class -s Ana song")
    process.close_output()
    expect process.wait_for_exit(1m) == 141
  })
}

test "music with no bar lines is refused, with its line's number" with scenarios {
  (text, line) = each(
    ("| G | D7 |\nN.C.\nPero sigo siendo el\n| G |\n", 2),
    ("Intro: G D7 G\n\n| G | D7 | G |\n", 1),
    ("| G | C |\n  ay  ay\nD7 . G //\n| G |\n", 3),
    ("| Sol | Do |\n\n[Puente] Re7 % NC\n| Sol |\n", 3),
  )
  reason = "these chords need bar lines (a heading goes in brackets, as in [A])"
  with_tool(() => {
    expect play(walking_vals, text)
      == CommandResult { exit_code: 1, stderr: "bassline: stdin:{line}: {reason}\n" }
  })
}

test "no run crosses a labeled break, or a bar of N.C." with scenarios {
  with_tool(() => {
    expect play(walking_vals, "| G | D7 |\nCorte: //\n| G |\n") == CommandResult {
      stdout: """
        | G              | D7      |
        | G:q >F#:q >E:q | D:q -:h |
        Corte: //
        | G       |
        | G:q -:h |

        """,
    }

    expect play(walking_vals, "| D7 | N.C. |\n| G |\n") == CommandResult {
      stdout: "| D7      | N.C. |\n| D:q -:h | -:h. |\n| G       |\n| G:q -:h |\n",
    }
  })
}

test "comments, labels and words that look like music are printed" with scenarios {
  above = "# Intro: G D7 G\n[A]\n| D7                 |\n"
  lyrics = "  // Ay, mi amor //\nCoro: La La La\n  . . .\n"
  with_tool(() => {
    expect play(walking_vals, "{above}{lyrics}| G |\n") == CommandResult {
      stdout: "{above}| D:q  >E:q  >F#:q   |\n{lyrics}| G       |\n| G:q -:h |\n",
    }
  })
}

test "no run crosses a label's break on a line of its own" with scenarios {
  with_tool(() => {
    expect play(walking_vals, "| G | D7 |\n[N.C.]\n| G |\n", student: "Luz") == CommandResult {
      stdout: """
        | G              | D7      |
        | G:q >F#:q >E:q | D:q -:h |
        [N.C.]
        | G       |
        | G:q -:h |

        """,
    }

    verse = "| D7 |\n// Coro:\n| G |\n"
    bridge = "Puente (N.C.):\n| D7 |\n[N.C.] Pero sigo siendo el\n| G |\n[//]\n| G |\n"
    expect play(walking_vals, "{verse}\n{bridge}", student: "Luz") == CommandResult {
      stdout: """
        | D7      |
        | D:q -:h |
        // Coro:
        | G       |
        | G:q -:h |

        Puente (N.C.):
        | D7      |
        | D:q -:h |
        [N.C.] Pero sigo siendo el
        | G       |
        | G:q -:h |
        [//]
        | G       |
        | G:q -:h |

        """,
    }
  })
}

test "lyrics, comments and refused lines aren't taken for a label's break" with scenarios {
  above = "| D7                   |\n"
  words = "  // Y dijo: adiós //\n# N.C.:\n[2] canta\n(N.C.)\nCoro:\n"
  reason = "these chords need bar lines (a heading goes in brackets, as in [A])"
  with_tool(() => {
    expect play(walking_vals, "{above}{words}| G |\n", student: "Luz") == CommandResult {
      stdout: "{above}| D:q   >E:q   >F#:q   |\n{words}| G       |\n| G:q -:h |\n",
    }

    expect play(walking_vals, "| G | D7 |\n[N.C.] G D7\n| G |\n", student: "Luz")
      == CommandResult { exit_code: 1, stderr: "bassline: stdin:2: {reason}\n" }
  })
}

const needs_key = "this song needs a \"key:\" above its first bars too"

test "a chart is refused if a song's first key comes after a chord" with scenarios {
  with_tool(() => {
    expect play(walking_vals, "| C | F | G7 | C ||\nkey: Db\n| Db | Ab7 | Db |]\n", student: "Luz")
      == CommandResult { exit_code: 1, stderr: "bassline: stdin:2: {needs_key}\n" }

    second_song = "title: Dos\n| G | E7 |\ntono: La\n\n| A |\n"
    scenarios.write_file("a.txt", "title: Uno\nkey: G\n| G |\n\n{second_song}")
    scenarios.write_file("b.txt", "| G |\n")
    expect play(walking_vals, "", student: "Luz", charts: "a.txt b.txt") == CommandResult {
      exit_code: 1,
      stdout: "| G       |\n| G:q -:h |\n",
      stderr: "bassline: a.txt:7: {needs_key}\n",
    }
  })
}

test "the bars before a change of key keep their own" with scenarios {
  with_tool(() => {
    expect play(walking_vals, "key: C\n| F | G7 | C ||\nkey: Db\n| Ab7 | Db |]\n", student: "Luz")
      == CommandResult {
        stdout: """
          key: C
          | F             | G7            | C       ||
          | F:q >E:q >F:q | G:q >A:q >B:q | C:q -:h ||
          key: Db
          | Ab7             | Db       |]
          | Ab:q >Bb:q >C:q | Db:q -:h |]

          """,
      }
  })
}

test "a first key may come before a title, after N.C. or after the last bar" with scenarios {
  songs = [
    "title: Uno\n| G7 | C |\n",
    "key: Db\ntitle: Dos\n| Ab7 | Db |]\n",
    "title: Tres\n| N.C. |\nkey: Db\n| Ab7 | Db |]\n",
    "title: Cuatro\n| G |\nkey: A\n",
  ]

  with_tool(() => {
    expect play(walking_vals, songs.join("\n"), student: "Luz") == CommandResult {
      stdout: """
        title: Uno
        | G7            | C       |
        | G:q >A:q >B:q | C:q -:h |

        key: Db
        title: Dos
        | Ab7             | Db       |]
        | Ab:q >Bb:q >C:q | Db:q -:h |]

        title: Tres
        | N.C. |
        | -:h. |
        key: Db
        | Ab7             | Db       |]
        | Ab:q >Bb:q >C:q | Db:q -:h |]

        title: Cuatro
        | G       |
        | G:q -:h |
        key: A

        """,
    }
  })
}

test "a new root on the pattern's rests is played, or marked and reported" with scenarios {
  text = "key: G\n| C . D7 | G . G7 | C . F | A7 | A7 . D |]\n"
  with_tool(() => {
    expect play(walking_vals, text) == CommandResult {
      stdout: """
        key: G
        | C   .   D7  | G   .   G7  | C   .   F    | A7      | A7  .   D   |]
        | C:q -:q D:q | G:q -:q -:q | C:q -:q ??:q | A:q -:h | E:q -:q D:q |]

        """,
      stderr: "bassline: stdin:2: Beto doesn't know F\n",
    }
  })
}

test "an added root lasts a beat of its meter, and runs treat it as the pattern's" with scenarios {
  three_styles = """
    style: lenta
    meter: 4/4
    pattern: root:q rest:q fifth:q rest:q
    run: step:q

    {plain_son}
    run: step:q

    style: seis
    meter: 6/8
    pattern: root:q. rest:q.
    run: step:e
    """

  text = """
    title: Uno
    key: G
    | G . . C | G |]

    title: Dos
    style: son
    key: G
    | G | C D7 . | G |]

    title: Tres
    style: seis
    key: G
    | G D7 | G // . |]

    """

  with_tool(() => {
    expect play(three_styles, text) == CommandResult {
      stdout: """
        title: Uno
        key: G
        | G   .   .    C   | G               |]
        | G:q -:q >B:q C:q | G:q -:q G:q -:q |]

        title: Dos
        style: son
        key: G
        | G            | C   D7  .   | G           |]
        | -:q G:q >B:q | C:q D:q A:q | -:q G:q G:q |]

        title: Tres
        style: seis
        key: G
        | G        D7            | G    // .       |]
        | G:q >E:e D:e -:e >F#:e | G:q. // G:e -:q |]

        """,
    }
  })
}

test "a wrong figure is a mistake in the class file, at its line" with scenarios {
  (figures, mistake) = each(
    (
      "stop: rest:q root:q\nending: root:q fifth:q rest:q",
      "5: the ending's first and last notes have to be the root",
    ),
    ("stop: root:h root:h", "4: the stop lasts 16 sixteenths, but a bar of 3/4 has 12"),
  )
  with_tool(() => {
    expect play("{vals}\n{figures}", "| G |\n")
      == CommandResult { exit_code: 2, stderr: "bassline: class.txt:{mistake}\n" }
  })
}

test "the band stops at // and N.C., but plays up to a double bar" with scenarios {
  text = """
    key: G
    | G | G // | C . D7 // | G | G | N.C. |
    | G | G || D7 | D7 :| D7 | G |]

    """

  with_tool(() => {
    expect play(vals_with_figures, text) == CommandResult {
      stdout: """
        key: G
        | G       | G           // | C   .   D7      // | G       | G           | N.C. |
        | G:q -:h | G:q G:q -:q // | C:q -:q D:e -:e // | G:q -:h | G:q G:q -:q | -:h. |
        | G       | G       || D7      | D7      :| D7             | G           |]
        | G:q -:h | D:q -:h || D:q -:h | A:q -:h :| D:q >E:q >F#:q | G:q D:q G:q |]

        """,
    }
  })
}

test "a stop counts wherever it's written, and only the last chord takes an ending" with scenarios {
  text = """
    key: G
    | D7             ||
      llores

    # todos
    Corte: //
    | C |
    [N.C.] | G . // D7 | % | G | G |]
    | G // | N.C. |

    """

  with_tool(() => {
    expect play(vals_with_figures, text) == CommandResult {
      stdout: """
        key: G
        | D7             ||
        | D:q  D:q  -:q  ||
          llores

        # todos
        Corte: //
        | C           |
        | C:q C:q -:q |
        [N.C.] | G   .   // D7  | %           | G       | G       |]
               | G:q G:q // D:q | G:q G:q D:q | G:q -:h | D:q -:h |]
        | G           // | N.C. |
        | G:q D:q G:q // | -:h. |

        """,
    }
  })
}

test "each song ends on a figure that fits, in its bar's style and with known notes"
    with scenarios {
  slow = """
    style: lenta
    meter: 4/4
    pattern: root:q rest:q fifth:q rest:q
    run: step:q
    ending: root:q fifth:q root:q
    """

  text = """
    title: Uno
    | D7 . G |]

    title: Dos
    | A |]

    title: Tres
    | F |]

    title: Cuatro
    | G // |
    style: lenta
    | G // | D7 G |]

    """

  both = "{vals_with_figures}\n\n{slow}"
  with_tool(() => {
    expect play(both, text, student: "Carla") == CommandResult {
      stdout: """
        title: Uno
        | D7  .   G       |]
        | D:q -:q G:e -:e |]

        title: Dos
        | A           |]
        | A:q A:q A:q |]

        title: Tres
        | F             |]
        | ??:q C:q ??:q |]

        title: Cuatro
        | G           // |
        | G:q G:q -:q // |
        style: lenta
        | G               // | D7       G       |]
        | G:q -:q D:q -:q // | D:q >A:q G:q -:q |]

        """,
      stderr: "bassline: stdin:8: Carla doesn't know F\n",
    }
  })
}

test "a run lands on a figure that opens with its root, but not with a rest" with scenarios {
  son = """
    {plain_son}
    stop: rest:q root:e rest:e
    run: step:q
    ending: root:q fifth:q root:q
    """

  with_tool(() => {
    expect play(son, "key: G\n| G | C // | D7 | G |]\n") == CommandResult {
      stdout: """
        key: G
        | G           | C               // | D7            | G           |]
        | -:q G:q D:q | -:q C:e -:e -:q // | -:q D:q >F#:q | G:q D:q G:q |]

        """,
    }
  })
}

const example_class: [u8] = embed "../examples/class.txt"

test "each style of examples/class.txt has a stop and an ending" with scenarios {
  (style, row) = each(
    ("ranchera valseada", "| G:q -:h // | G:q D:q G:q |"),
    ("ranchera lenta", "| G:q -:h. // | G:q D:q G:q -:q |"),
    ("polka", "| G:e -:q. // | G:e D:e G:e -:e |"),
    ("bolero", "| G:q -:h. // | G:q D:q G:h |"),
    ("son", "| G:q -:h // | G:q D:q G:q |"),
  )
  with_tool(() => {
    scenarios.write_file("example", example_class)
    printed = run_command("-c example -s Ana --style '{style}'", input: "| G // | G |")
    expect printed.stdout.lines()[1] == row
  })
}

test "a slash chord's bass note takes the place of the pattern's roots and fifths" with scenarios {
  text = "| C | G/B | Am | D7/F# | G |\n"
  with_tool(() => {
    expect play(bolero, text) == CommandResult {
      stdout: """
        | C           | G/B         | Am          | D7/F#          | G           |
        | C:h G:q C:q | B:h B:q B:q | A:h E:q A:q | F#:h F#:q F#:q | G:h G:q G:q |

        """,
    }
  })
}

test "a new bass note on the pattern's rests gets its beat" with scenarios {
  text = "| G . G/B | C . D7/F# | G/B . G | G |\n"
  with_tool(() => {
    expect play(vals, text) == CommandResult {
      stdout: """
        | G   .   G/B | C   .   D7/F# | G/B .   G   | G       |
        | G:q -:q B:q | C:q -:q F#:q  | B:q -:q G:q | G:q -:h |

        """,
    }
  })
}

test "a held bass note isn't a change, and G/G is plain G" with scenarios {
  text = "| G/B | % | . . G7/B | G | G/G | D7 |\n"
  with_tool(() => {
    expect play(vals, text) == CommandResult {
      stdout: """
        | G/B     | %       | .   .   G7/B | G       | G/G     | D7      |
        | B:q -:h | B:q -:h | B:q -:q -:q  | G:q -:h | D:q -:h | D:q -:h |

        """,
    }
  })
}

test "a run that leaves a slash chord starts on its bass note" with scenarios {
  text = "| G/B | C | G |\n"
  with_tool(() => {
    expect play(walking_vals, text) == CommandResult {
      stdout: """
        | G/B           | C             | G       |
        | B:q >A:q >B:q | C:q >B:q >A:q | G:q -:h |

        """,
    }
  })
}

test "an unknown bass note gives way to the chord, and a known one needs no root" with scenarios {
  text = "| G/B | Em/G | Em/B | G G/B | C |\n"
  with_tool(() => {
    expect play(bolero, text, student: "Carla") == CommandResult {
      stdout: """
        | G/B         | Em/G        | Em/B           | G   G/B     | C           |
        | G:h D:q G:q | G:h G:q G:q | ??:h ??:q ??:q | G:h G:q G:q | C:h C:q C:q |

        """,
      stderr: "bassline: stdin:1: Carla doesn't know E\n",
    }
  })
}

test "stops and endings ignore the slash" with scenarios {
  ranchera = "{vals}\nstop: root:q\nending: root:q fifth:q root:q"
  text = "| G/B | G/B // | D7/F# . D7 || G/D |]\n"
  with_tool(() => {
    expect play(ranchera, text) == CommandResult {
      stdout: """
        | G/B     | G/B     // | D7/F# .   D7  || G/D         |]
        | B:q -:h | G:q -:h // | F#:q  -:q D:q || G:q D:q G:q |]

        """,
    }
  })
}

test "a bass note is spelled as written, and named as its chord is" with scenarios {
  text = "| Sol/Si | Do/E | D7/Fa# | D/Gb | G/B |\n"
  with_tool(() => {
    expect play(plain_son, text) == CommandResult {
      stdout: """
        | Sol/Si        | Do/E          | D7/Fa#        | D/Gb          | G/B         |
        | -:q Si:q Si:q | -:q Mi:q Mi:q | -:q F#:q F#:q | -:q Gb:q Gb:q | -:q B:q B:q |

        """,
    }
  })
}

test "a figure under a slash chord needs the root, and a run may land on it" with scenarios {
  text = "key: G\n| Em/G | Em/G // | G . G/B // | D7 | G/B |]\n"
  with_tool(() => {
    expect play(vals_with_figures, text, student: "Ana") == CommandResult {
      stdout: """
        key: G
        | Em/G    | Em/G          // | G   .   G/B     // | D7            | G/B         |]
        | G:q -:h | ??:q ??:q -:q // | G:q -:q G:e -:e // | D:q >B:q >A:q | G:q D:q G:q |]

        """,
      stderr: "bassline: stdin:2: Ana doesn't know E\n",
    }
  })
}

test "a step has a name that a beginner can read" with scenarios {
  with_tool(() => {
    expect play(walking_vals, "key: A#\n| A# | D# |\n", student: "Luz") == CommandResult {
      stdout: """
        key: A#
        | A#             | D#       |
        | A#:q >C:q >D:q | D#:q -:h |

        """,
    }
  })
}

test "so has a fifth, but roots and bass notes print as they're written" with scenarios {
  text = "| A# | Baug | Ebdim | La# | E#aug |\n| Gbdim | Cbdim | Fb | C#/E# | G |\n"
  with_tool(() => {
    expect play(plain_son, text, student: "Luz") == CommandResult {
      stdout: """
        | A#           | Baug        | Ebdim        | La#            | E#aug         |
        | -:q A#:q F:q | -:q B:q G:q | -:q Eb:q A:q | -:q La#:q Fa:q | -:q E#:q C#:q |
        | Gbdim        | Cbdim        | Fb           | C#/E#         | G           |
        | -:q Gb:q C:q | -:q Cb:q F:q | -:q Fb:q B:q | -:q E#:q E#:q | -:q G:q G:q |

        """,
    }
  })
}

test "a fifth is named for itself, even if the bass note has its pitch" with scenarios {
  with_tool(() => {
    printed = play(vals_with_figures, "| A#/E# |\n", student: "Luz")
    expect printed.stdout.lines()[1] == "| A#:q F:q A#:q |"
  })
}

test "a step on its chord's root prints as that root does" with scenarios {
  with_tool(() => {
    printed = play(walking_vals, "key: F#\n| E#dim | F# |\n", student: "Luz")
    expect printed.stdout.lines()[2] == "| E#:q >D#:q >E#:q | F#:q -:h |"
  })
}

test "a run goes by the key's spelling of its two roots" with scenarios {
  text = "title: Uno\nkey: F\n| F | A# | C7 | F |\n\ntitle: Dos\nkey: Dm\n| Dm | A# | Gm | Dm |\n"
  with_tool(() => {
    expect play(walking_vals, text, student: "Flor") == CommandResult {
      stdout: """
        title: Uno
        key: F
        | F             | A#              | C7            | F       |
        | F:q >G:q >A:q | A#:q >A:q >A#:q | C:q >D:q >E:q | F:q -:h |

        title: Dos
        key: Dm
        | Dm           | A#            | Gm            | Dm      |
        | D:q -:q >C:q | A#:q -:q >A:q | G:q >F:q >E:q | D:q -:h |

        """,
    }
  })
}

test "a guessed key spells them too, but a root outside the key stays as written" with scenarios {
  songs = [
    "title: Uno\n| A# | D# | F7 | A# |\n",
    "title: Dos\nkey: Re\n| Re | Solbm | Sim |\n",
    "title: Tres\nkey: C\n| C | A# | C | Bb |\n",
  ]

  with_tool(() => {
    expect play(walking_vals, songs.join("\n"), student: "Luz") == CommandResult {
      stdout: """
        title: Uno
        | A#             | D#              | F7            | A#       |
        | A#:q >C:q >D:q | D#:q >D:q >D#:q | F:q >G:q >A:q | A#:q -:h |

        title: Dos
        key: Re
        | Re             | Solbm               | Sim      |
        | Re:q -:q >Mi:q | Solb:q >Sol:q >La:q | Si:q -:h |

        title: Tres
        key: C
        | C            | A#            | C             | Bb       |
        | C:q -:q >B:q | A#:q -:q >B:q | C:q >D:q >C:q | Bb:q -:h |

        """,
    }
  })
}

test "a heading in brackets doesn't part a style or a key from its song" with scenarios {
  above_dos = "style: bolero\n[Lado B]\ntitle: Dos"
  above_tres = "key: G\n\n[Lado C]\n# nuevas\n[Valses]\ntitle: Tres"
  above_cuatro = "style: bolero\n[Coro]\nAy, ay, ay\ntitle: Cuatro"
  songs = [
    "title: Uno\n| G |\n",
    "{above_dos}\n| G | C |\n",
    "{above_tres}\n| G | Em | C |\n",
    "{above_cuatro}\n| G | C |\n",
  ]

  both = "{walking_vals}\n\n{bolero}\nrun: step:q step:q\nrun: step:q"
  with_tool(() => {
    expect play(both, songs.join("\n"), student: "Luz") == CommandResult {
      stdout: """
        title: Uno
        | G       |
        | G:q -:h |

        {above_dos}
        | G             | C           |
        | G:h >A:q >B:q | C:h C:q C:q |

        {above_tres}
        | G             | Em           | C       |
        | G:q -:q >F#:q | E:q -:q >D:q | C:q -:h |

        {above_cuatro}
        | G             | C       |
        | G:q >A:q >B:q | C:q -:h |

        """,
    }
  })
}

test "a run steps on a chord's own sixth or ninth" with scenarios {
  songs = [
    "title: Uno\nkey: Am\n| Am6 | E7b9 | Am |\n",
    "title: Dos\nkey: C\n| E9 | G7b9 | C |\n",
    "title: Tres\nkey: Am\n| E7#9 | Am | E7 | Am |\n",
  ]

  with_tool(() => {
    expect play(walking_vals, songs.join("\n"), student: "Luz") == CommandResult {
      stdout: """
        title: Uno
        key: Am
        | Am6            | E7b9          | Am      |
        | A:q >G:q >F#:q | E:q >C:q >B:q | A:q -:h |

        title: Dos
        key: C
        | E9            | G7b9          | C       |
        | E:q -:q >F#:q | G:q >E:q >D:q | C:q -:h |

        title: Tres
        key: Am
        | E7#9           | Am            | E7              | Am      |
        | E:q >G:q >G#:q | A:q >G:q >F:q | E:q >F#:q >G#:q | A:q -:h |

        """,
    }
  })
}

test "a stray colon after La, dots or // is refused" with scenarios {
  text = each(
    "|: Re | Sol |\nLa : |\n",
    "|: Re | Sol |\nLa . La : |\n",
    "|: G | D7 |\n. . . : |\n",
    "|: G | C |\nD7 //: |\n",
  )
  reason = "a colon makes these chords a label: write :| for a repeat, or [A B] for a label"
  with_tool(() => {
    scenarios.write_file("a.txt", text)
    scenarios.write_file("b.txt", "| G |\n")
    expect play(walking_vals, text, student: "Luz")
      == CommandResult { exit_code: 1, stderr: "bassline: stdin:2: {reason}\n" }
    expect play(walking_vals, "", student: "Luz", charts: "a.txt b.txt") == CommandResult {
      exit_code: 1,
      stdout: "| G       |\n| G:q -:h |\n",
      stderr: "bassline: a.txt:2: {reason}\n",
    }
  })
}

test "one name, N.C. or // right before a colon is still a label" with scenarios {
  text = "La: | D7 |\n// A: | G |\n[La La La] | D7 |\n//: | G |\nN.C.: | D7 |\n"
  with_tool(() => {
    expect play(walking_vals, text) == CommandResult {
      stdout: """
        La: | D7      |
            | D:q -:h |
        // A: | G              |
              | G:q >F#:q >E:q |
        [La La La] | D7      |
                   | D:q -:h |
        //: | G       |
            | G:q -:h |
        N.C.: | D7      |
              | D:q -:h |

        """,
    }
  })
}
