// The tests in this folder give charts to the real main, on a simulated machine.
import server/scenarios { CommandResult, run_command }
import ../main
import ../samples { students, vals }

// Ana and Luz come from the sample class. Ana knows five notes, and Luz all twelve.
const all_students = """
  {students}

  student: Beto
  knows: G A B C D E F#

  student: Carla
  knows: G A C D

  student: Flor
  knows: F G A Bb C D E
  """

pub const vals_with_figures = """
  {vals}
  stop: root:q root:q
  stop: root:e
  run: root:q step:q step:q
  ending: root:q fifth:q root:q
  """

pub const ranchera = "{vals}\nstop: root:q\nending: root:q fifth:q root:q"
pub const plain_son = "style: son\nmeter: 3/4\npattern: rest:q root:q fifth:q"

pub fn with_tool(scene: fn()) { scenarios.run(main.main, autostart: false, scene) }

// The first of the styles is for songs that don't name one. The text goes to standard input.
pub fn play(styles: Str, text: Str, student: Str = "Beto", charts: Str = "") -> CommandResult {
  scenarios.write_file("class.txt", "{styles}\n\n{all_students}")
  usual = styles.lines()[0].trim_prefix("style: ")
  run_command("--class class.txt --student {student} --style '{usual}' {charts}", input: text)
}
