// The command's options, files, messages and exit codes, with the real main on a simulated machine.
// The tests in end_to_end/ do the same for what it plays.
import server/scenarios { CommandResult, run_command, start_command }
import ./samples { class_file }

const song = """
  title: Dos
  style: polka

  | G     | D7    ||
    Canta  y no llores
  """

const song_sheet = """
  title: Dos
  style: polka

  | G               | D7              ||
  | G:e -:e D:e -:e | D:e -:e D:e -:e ||
    Canta            y no llores

  """

fn with_tool(scene: fn()) {
  scenarios.run(
    main,
    autostart: false,
    files: [("class", class_file), ("song", song), ("bad", "style: vals\n| H |")],
    scene,
  )
}

test "a chart is read from a file or from standard input" with scenarios {
  with_tool(() => {
    printed = CommandResult { stdout: song_sheet }
    expect run_command("--class class --student Ana song") == printed
    expect run_command("-c class -s ana", input: song) == printed
    expect run_command("-c class -s ana -", input: "\u{feff}" + song.replace("\n", "\r\n"))
      == printed
    expect run_command("--help").stdout.contains("usage")
  })
}

test "notes are named as their chords are, and stand under their beats" with scenarios {
  with_tool(() => {
    expect run_command("-c class -s Luz --style bolero", input: "| Lam . . E7 | % |").stdout == """
      | Lam  . .    E7  | %             |
      | La:h   Mi:q E:q | La:h Mi:q E:q |

      """
  })
}

test "impossible spots are marked and reported" with scenarios {
  with_tool(() => {
    expect run_command("-c class -s Ana --style slow", input: "\n| F | G | Em | F |")
      == CommandResult {
        stdout: "\n| F    | G   | Em   | F    |\n| ??:w | G:w | ??:w | ??:w |\n",
        stderr: "bassline: stdin:2: Ana doesn't know F, E\n",
      }
  })
}

test "a bad chart prints nothing, and the others still print" with scenarios {
  with_tool(() => {
    expect run_command("-c class -s Ana bad song song") == CommandResult {
      exit_code: 1,
      stdout: "{song_sheet}\n{song_sheet}",
      stderr: "bassline: bad:2: \"H\" isn't a chord\n",
    }
  })
}

fn expect_refused(arguments: Str, message: Str) {
  expect run_command(arguments) == CommandResult { exit_code: 2, stderr: "bassline: {message}\n" }
}

test "a mistake in the options, the class file or a file's name exits with 2" with scenarios {
  with_tool(() => {
    scenarios.write_file("latin", [0x63, 0xf3, 0x6e])
    expect_refused("-c class -s Ana x", "x: no such file or folder")
    expect_refused("-c class -s Ana latin", "latin: save this file as UTF-8")
    expect_refused("-c class -s Eva", "the class file has no student \"Eva\" (it has Ana, Luz)")
    names = "vals, polka, bolero, son, slow, walking vals, walking bolero, walking son"
    expect_refused(
      "-c class -s Ana --style x",
      "the class file has no style \"x\" (it has {names})",
    )
    expect_refused("-c bad -s Ana", "bad:2: expected a line such as \"style: vals\"")
    expect run_command("song").exit_code == 2
  })
}

test "a reader that goes away ends the tool with 141" with scenarios {
  with_tool(() => {
    process = start_command("-c class -s Ana song")
    process.close_output()
    expect process.wait_for_exit(1m) == 141
  })
}
