import ./drawn_class { Hit, Job, draw_class, resaved }
import ./styles { Stroke }

const sample = """
  # Tuesday's class
  Style: Ranchera Valseada
  meter: 3/4
  pattern: root:q rest:h | fifth:q rest:h
  run: step:q step:q
  run: step:q

  student: José
  knows: G, D
  knows: Fa# Gb

  student: Ana
  """

test "styles and students are found by name, in any case" {
  class = parse(sample)
  expect class.style("ranchera valseada")?.pattern.size == 2
  expect class.style("RANCHERA VALSEADA")?.runs.size == 2
  expect class.student("JOSE\u{301}") == Student { name: "José", known: [7, 2, 6] }
  expect class.student("ana") == Student { name: "Ana", known: [] }
  expect class.student("Luz") is none
  expect class.no_such_student("Luz") == "the class file has no student \"Luz\" (it has José, Ana)"
}

fn hits_of(strokes: [Stroke]) -> List<Hit> {
  strokes.map(stroke => Hit {
    job: Job.from_name(stroke.role.name) else panic("every role is a job"),
    sixteenths: stroke.length,
  })
}

test "any class file is read as it's meant" (unknown: List<Pitch>) {
  drawn = draw_class(unknown)
  class = parse(drawn.text)
  expect class.student("Eva")?.known.map(pitch => Int(pitch)) == drawn.known
  for feel in drawn.feels {
    style = class.style(feel.name) else panic("every style is read")
    expect style.meter.bar_length() == feel.sixteenths()
    expect style.pattern.map(bar => hits_of(bar)) == feel.pattern
    expect style.stops.map(figure => hits_of(figure)) == feel.stops
    expect style.endings.map(figure => hits_of(figure)) == feel.endings
    expect feel.runs == style.runs.map(
      run => hits_of(run.lead) + run.steps.map(sixteenths => Hit { job: :step, sixteenths })
    )
  }
}

test "a class file reads the same, however it was saved" (unknown: List<Pitch>) {
  text = draw_class(unknown).text
  expect parse(resaved(text)) == parse(text)
}

fn refusal(text: Str) -> Text {
  _ = parse(text) catch e { return "{e.line}: {e.reason}" }
  "accepted"
}

expect refusal("\nvals") == "2: expected a line such as \"style: vals\""
expect refusal("knows: G") == "1: a style or a student has to come first"
expect refusal("student:") == "1: the student needs a name"
expect refusal("student: Ana\nstudent: ANA") == "2: there's already a student \"ANA\""
expect refusal("student: Ana\nknows: G H") == "2: \"H\" isn't a note such as F# or Sol"
expect refusal("student: Ana\nmeter: 3/4") == "2: a student has no \"meter\" (it has knows)"
expect refusal("style: vals\nmeter: 3/4") == "1: the style needs a \"pattern:\" line"
expect refusal("style: vals\nmeter: 3/4\nmeter: 2/4") == "3: the meter is given twice"
expect refusal("style: vals\nmeter: 3") == "2: \"3\" isn't a meter such as 3/4 or 6/8"

expect refusal("style: vals\nmeter: 3/4\npattern: root:h")
  == "3: bar 1 of the pattern lasts 8 sixteenths, but a bar of 3/4 has 12"

expect refusal("style: vals\nrun: root:q\nmeter: 3/4\npattern: root:h.")
  == "2: a run needs a step, such as step:q"
