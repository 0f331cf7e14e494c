// Which notes a run steps on.
import server/scenarios { CommandResult }
import ../samples { walking_vals }
import ./tool { play, with_tool }

test "a run goes by the key's spelling of its two roots" with scenarios {
  text = "title: Uno\nkey: F\n| F | A# | C7 | F |\n\ntitle: Dos\nkey: Dm\n| Dm | A# | Gm | Dm |\n"
  with_tool(() => {
    expect play(walking_vals, text, student: "Flor") == CommandResult {
      stdout: """
        title: Uno
        key: F
        | F             | A#              | C7            | F       |
        | F:q >G:q >A:q | A#:q >A:q >A#:q | C:q >D:q >E:q | F:q -:h |

        title: Dos
        key: Dm
        | Dm           | A#            | Gm            | Dm      |
        | D:q -:q >C:q | A#:q -:q >A:q | G:q >F:q >E:q | D:q -:h |

        """,
    }
  })
}

test "a guessed key spells a run's roots, but one outside the key stays as written" with scenarios {
  songs = [
    "title: Uno\n| A# | D# | F7 | A# |\n",
    "title: Dos\nkey: Re\n| Re | Solbm | Sim |\n",
    "title: Tres\nkey: C\n| C | A# | C | Bb |\n",
  ]

  with_tool(() => {
    expect play(walking_vals, songs.join("\n"), student: "Luz") == CommandResult {
      stdout: """
        title: Uno
        | A#             | D#              | F7            | A#       |
        | A#:q >C:q >D:q | D#:q >D:q >D#:q | F:q >G:q >A:q | A#:q -:h |

        title: Dos
        key: Re
        | Re             | Solbm               | Sim      |
        | Re:q -:q >Mi:q | Solb:q >Sol:q >La:q | Si:q -:h |

        title: Tres
        key: C
        | C            | A#            | C             | Bb       |
        | C:q -:q >B:q | A#:q -:q >B:q | C:q >D:q >C:q | Bb:q -:h |

        """,
    }
  })
}

test "a run steps on a chord's own sixth or ninth" with scenarios {
  songs = [
    "title: Uno\nkey: Am\n| Am6 | E7b9 | Am |\n",
    "title: Dos\nkey: C\n| E9 | G7b9 | C |\n",
    "title: Tres\nkey: Am\n| E7#9 | Am | E7 | Am |\n",
  ]

  with_tool(() => {
    expect play(walking_vals, songs.join("\n"), student: "Luz") == CommandResult {
      stdout: """
        title: Uno
        key: Am
        | Am6            | E7b9          | Am      |
        | A:q >G:q >F#:q | E:q >C:q >B:q | A:q -:h |

        title: Dos
        key: C
        | E9            | G7b9          | C       |
        | E:q -:q >F#:q | G:q >E:q >D:q | C:q -:h |

        title: Tres
        key: Am
        | E7#9           | Am            | E7              | Am      |
        | E:q >G:q >G#:q | A:q >G:q >F:q | E:q >F#:q >G#:q | A:q -:h |

        """,
    }
  })
}

test "a run may span a change of added note, but not of a root's spelling" with scenarios {
  songs = [
    "title: Uno\nkey: Am\n| Am . Am6 | E7 | Am6 . Am | E7 | Am |\n",
    "title: Dos\nkey: F\n| Bb . A# | F | A# . A# | F |\n",
  ]

  with_tool(() => {
    expect play(walking_vals, songs.join("\n"), student: "Luz") == CommandResult {
      stdout: """
        title: Uno
        key: Am
        | Am  .    Am6   | E7              | Am6 .    Am   | E7              | Am      |
        | A:q >G:q >F#:q | E:q >F#:q >G#:q | A:q >G:q >F:q | E:q >F#:q >G#:q | A:q -:h |

        title: Dos
        key: F
        | Bb   .   A#  | F             | A#   .    A#   | F       |
        | Bb:q -:q -:q | F:q >G:q >A:q | A#:q >A:q >G:q | F:q -:h |

        """,
    }
  })
}
