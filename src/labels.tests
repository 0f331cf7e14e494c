fn both_readings(text: Str) -> (Str?, Str) { (at_start(text), text_after(text).trim()) }

test both_readings {
  "Intro: G D7"  => ("Intro:", "G D7")
  "Intro:G D7"   => (none, "G D7")
  "1:30 (N.C.):" => ("1:30 (N.C.):", "30 (N.C.):")
  "[A: 2] G"     => ("[A: 2]", "G")
  "[A]: G"       => ("[A]:", "G")
  "[A: G"        => (none, "[A: G")
  "G D7"         => (none, "G D7")
}

expect at_start(each("A:| G |", "| G | A: |", "[A | G ]")) is none
