const waltz = Meter { beats: 3, unit: 4 }

fn refusal(pattern: Str) -> Text {
  _ = Style("vals", waltz, pattern) catch e { return e.reason }
  "accepted"
}

test "a pattern is read bar by bar, with or without its outer bar lines" {
  style = Style("vals", waltz, each("root:q rest:h | fifth:h.", "| root:q rest:h | fifth:h. |"))
  expect style.pattern == [
    [Stroke { role: :root, length: 4 }, Stroke { role: :rest, length: 8 }],
    [Stroke { role: :fifth, length: 12 }],
  ]
}

expect refusal("root:h. | root:h")
  == "bar 2 of the pattern lasts 8 sixteenths, but a bar of 3/4 has 12"

expect refusal("root:w") == "bar 1 of the pattern lasts 16 sixteenths, but a bar of 3/4 has 12"
expect refusal("") == "bar 1 of the pattern is empty"
expect refusal("third:h.") == "\"third\" isn't root, fifth or rest"
expect refusal("root") == "\"root\" needs a length such as :h, :q, :q. or :e"

fn with_run(text: Str) -> Style {
  var style = Style("vals", waltz, "root:h.")
  style.add_run(text)
  style
}

fn run_refusal(text: Str) -> Text {
  _ = with_run(text) catch e { return e.reason }
  "accepted"
}

expect with_run("root:q step:q step:e").runs
  == [Run { lead: [Stroke { role: :root, length: 4 }], steps: [4, 2] }]

expect run_refusal(each("", "root:q")) == "a run needs a step, such as step:q"
expect run_refusal("step:q rest:q") == "nothing may come between a run's steps and the next chord"
expect run_refusal("fifth:q step:q") == "a run has to start with a root or a step"
expect run_refusal("step:h step:h") == "the run lasts 16 sixteenths, but a bar of 3/4 has 12"

fn figure_refusal(text: Str) -> Text {
  _ = parse_figure("the stop", text, waltz) catch e { return e.reason }
  "accepted"
}

expect figure_refusal(each("root:s", "root:h.", "rest:e root:e fifth:e root:e rest:q"))
  == "accepted"

expect figure_refusal(each("", "rest:q rest:q")) == "the stop needs a note, such as root:q"
expect figure_refusal("root:q step:q root:q") == "\"step\" isn't root, fifth or rest"
expect figure_refusal("root:h. rest:s") == "the stop lasts 13 sixteenths, but a bar of 3/4 has 12"

expect figure_refusal(each("fifth:q", "rest:q fifth:q root:q", "root:q fifth:q rest:q"))
  == "the stop's first and last notes have to be the root"
