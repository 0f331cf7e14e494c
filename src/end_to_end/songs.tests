// Which style and key each song is played in.
import server/scenarios { CommandResult }
import ../samples { bolero, vals, walking_vals }
import ./tool { plain_son, play, with_tool }

const needs_key = "this song needs a \"key:\" above its first bars too"

test "a chart is refused if a song's first key comes after a chord" with scenarios {
  with_tool(() => {
    expect play(walking_vals, "| C | F | G7 | C ||\nkey: Db\n| Db | Ab7 | Db |]\n", student: "Luz")
      == CommandResult { exit_code: 1, stderr: "bassline: stdin:2: {needs_key}\n" }

    second_song = "title: Dos\n| G | E7 |\ntono: La\n\n| A |\n"
    scenarios.write_file("a.txt", "title: Uno\nkey: G\n| G |\n\n{second_song}")
    scenarios.write_file("b.txt", "| G |\n")
    expect play(walking_vals, "", student: "Luz", charts: "a.txt b.txt") == CommandResult {
      exit_code: 1,
      stdout: "| G       |\n| G:q -:h |\n",
      stderr: "bassline: a.txt:7: {needs_key}\n",
    }
  })
}

test "the bars before a change of key keep their own" with scenarios {
  with_tool(() => {
    expect play(walking_vals, "key: C\n| F | G7 | C ||\nkey: Db\n| Ab7 | Db |]\n", student: "Luz")
      == CommandResult {
        stdout: """
          key: C
          | F             | G7            | C       ||
          | F:q >E:q >F:q | G:q >A:q >B:q | C:q -:h ||
          key: Db
          | Ab7             | Db       |]
          | Ab:q >Bb:q >C:q | Db:q -:h |]

          """,
      }
  })
}

test "a first key may come before a title, after N.C. or after the last bar" with scenarios {
  songs = [
    "title: Uno\n| G7 | C |\n",
    "key: Db\ntitle: Dos\n| Ab7 | Db |]\n",
    "title: Tres\n| N.C. |\nkey: Db\n| Ab7 | Db |]\n",
    "title: Cuatro\n| G |\nkey: A\n",
  ]

  with_tool(() => {
    expect play(walking_vals, songs.join("\n"), student: "Luz") == CommandResult {
      stdout: """
        title: Uno
        | G7            | C       |
        | G:q >A:q >B:q | C:q -:h |

        key: Db
        title: Dos
        | Ab7             | Db       |]
        | Ab:q >Bb:q >C:q | Db:q -:h |]

        title: Tres
        | N.C. |
        | -:h. |
        key: Db
        | Ab7             | Db       |]
        | Ab:q >Bb:q >C:q | Db:q -:h |]

        title: Cuatro
        | G       |
        | G:q -:h |
        key: A

        """,
    }
  })
}

test "a heading in brackets doesn't part a style or a key from its song" with scenarios {
  above_dos = "style: bolero\n[Lado B]\ntitle: Dos"
  above_tres = "key: G\n\n[Lado C]\n# nuevas\n[Valses]\ntitle: Tres"
  above_cuatro = "style: bolero\n[Coro]\nAy, ay, ay\ntitle: Cuatro"
  songs = [
    "title: Uno\n| G |\n",
    "{above_dos}\n| G | C |\n",
    "{above_tres}\n| G | Em | C |\n",
    "{above_cuatro}\n| G | C |\n",
  ]

  both = "{walking_vals}\n\n{bolero}\nrun: step:q step:q\nrun: step:q"
  with_tool(() => {
    expect play(both, songs.join("\n"), student: "Luz") == CommandResult {
      stdout: """
        title: Uno
        | G       |
        | G:q -:h |

        {above_dos}
        | G             | C           |
        | G:h >A:q >B:q | C:h C:q C:q |

        {above_tres}
        | G             | Em           | C       |
        | G:q -:q >F#:q | E:q -:q >D:q | C:q -:h |

        {above_cuatro}
        | G             | C       |
        | G:q >A:q >B:q | C:q -:h |

        """,
    }
  })
}

test "a last D7 gives the key of G, even in a minor song, but a last D7#5 gives D" with scenarios {
  songs = [
    "title: Uno\n| D | Bm | D7 |\n",
    "title: Dos\n| D | Bm | D7#5 |\n",
    "title: Tres\n| Am | Dm | E7 |\n",
  ]

  with_tool(() => {
    expect play(walking_vals, songs.join("\n"), student: "Luz") == CommandResult {
      stdout: """
        title: Uno
        | D            | Bm           | D7      |
        | D:q -:q >C:q | B:q -:q >C:q | D:q -:h |

        title: Dos
        | D             | Bm            | D7#5    |
        | D:q -:q >C#:q | B:q -:q >C#:q | D:q -:h |

        title: Tres
        | Am            | Dm             | E7      |
        | A:q >B:q >C:q | D:q >C#:q >D:q | E:q -:h |

        """,
    }
  })
}

test "a style, key and meter may be named in Spanish, but Ritmo is passed over" with scenarios {
  settings = "\u{feff}Título: Uno\r\nESTILO: Bolero\rRitmo: son\r\nTono: Sol\r\nCompás: 4/4"
  text = "{settings}\r\n| Sol | . Re7 | % | Sol |\r\n"
  with_tool(() => {
    expect play("{vals}\n{bolero}\n{plain_son}", text) == CommandResult {
      stdout: """
        Título: Uno
        ESTILO: Bolero
        Ritmo: son
        Tono: Sol
        Compás: 4/4
        | Sol              | .     Re7       | %               | Sol               |
        | Sol:h Re:q Sol:q | Sol:h Re:q Re:q | Sol:h Re:q Re:q | Sol:h Sol:q Sol:q |

        """,
    }
  })
}
