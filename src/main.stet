// bassline --class FILE --student NAME [--style NAME] [CHART...]
import cli
import io
import system
import ./chart
import ./class { Class, Student }
import ./lines { Mistake }
import ./sheet
import ./styles { Style }

// Prints chord charts with a guitarrón line beneath the chords. With no CHART, it reads standard
// input. In the line, G:q is a quarter note, -:h is a half rest, >A:q is a step of a run, and
// ?? is a spot that the student can't play yet.
data Options {
  charts: List<cli.FileOrDash>,
  class: cli.File,  // the file of song styles and students
  student: Text,    // whose notes to use
  style: Text?,     // the style for songs that don't name one
}

Options is cli.Cli {
  charts as "CHART",
  class as "-c --class FILE",
  student as "-s --student NAME",
  style as "--style NAME"
}

table Fault | exit_code: u8 {
  in_chart  | 1
  in_setup  | 2
  in_output | 3
}

type Failure { fault: Fault, message: Text }

type Lesson { class: Class, student: Student, default_style: Style? }

fn main() -> u8 {
  options = cli.read<Options>("bassline") catch e { return cli.report(e) }
  lesson = read_lesson(options) catch failure { return report(failure) }
  if options.charts.is_empty() { return print_charts([none], lesson) }
  print_charts(options.charts.map(each => each.file()), lesson)
}

fn read_lesson(options: Options) -> Lesson {
  read = class.parse(read_text(options.class)) catch Mistake(mistake) {
    fail Failure { fault: :in_setup, message: located(options.class, mistake.line, mistake.reason) }
  }

  student = read.student(options.student)
    else fail Failure { fault: :in_setup, message: read.no_such_student(options.student) }

  var default_style: Style? = none
  if options.style is some(name) {
    default_style = read.style(name)
      else fail Failure { fault: :in_setup, message: read.no_such_style(name) }
  }

  Lesson { class: read, student, default_style }
}

// One bad chart doesn't hold up the others. Returns the highest exit code.
fn print_charts(files: [cli.File?], lesson: Lesson) -> u8 {
  var exit_code: u8 = 0, separator = ""
  for file in files {
    page = make_sheet(file, lesson) catch failure {
      exit_code = max(exit_code, report(failure))
      continue
    }

    io.with_stdout(add => add(separator + page.text)) catch e {
      return report(Failure { fault: :in_output, message: "the output is incomplete: {e}" })
    }

    separator = "\n"
    for spot in page.spots {
      warn(located(file, spot.line, "{lesson.student.name} doesn't know {spot.roots.join(", ")}"))
    }
  }

  exit_code
}

fn make_sheet(file: cli.File?, lesson: Lesson) -> sheet.Sheet {
  read = chart.parse(read_text(file), lesson.class, lesson.default_style) catch Mistake(mistake) {
    fail Failure { fault: :in_chart, message: located(file, mistake.line, mistake.reason) }
  }

  sheet.write(read, lesson.student.known)
}

// Reads standard input if there's no file.
fn read_text(file: cli.File?) -> Text {
  bytes = io.reader_or_stdin(file?.path()).read_all() catch e {
    fail Failure { fault: :in_setup, message: "{e.unquoted()}" }
  }

  bytes.utf8()
    else fail Failure { fault: :in_setup, message: "{name_of(file)}: save this file as UTF-8" }
}

fn name_of(file: cli.File?) -> Text {
  if file is some(named) { named.text() } else { "stdin" }
}

fn located(file: cli.File?, line: Int, message: Str) -> Text { "{name_of(file)}:{line}: {message}" }

fn warn(message: Str) { Log.line("bassline: {system.unquoted_line(message)}") }

fn report(failure: Failure) -> u8 {
  warn(failure.message)
  failure.fault.exit_code
}
