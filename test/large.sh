#!/bin/sh
# Runs a whole songbook, one very long line and four very long songs through the built program.
set -eu

cat > class <<'END'
style: vals
meter: 3/4
pattern: root:q rest:h | fifth:q rest:h
run: root:q step:q step:q
student: Ana
knows: G A B C D E F#
END

awk 'BEGIN {
  for (song = 0; song < 5000; song++) {
    print "title: Song " song "\nstyle: vals"
    for (line = 0; line < 16; line++) print "| G | C | D7 | G |\n  la  ra  la   ra"
  }
}' > book
"$PROGRAM" --class class --student Ana book > out
row='| G:q >A:q >B:q | C:q >B:q >C:q | D:q >E:q >F#:q | G:q -:h |'
test "$(grep -cxF -- "$row" out)" = 80000
test "$(wc -l < out)" -eq 250000

awk 'BEGIN {
  for (pair = 0; pair < 50000; pair++) printf "| G | C "
  print "|"
  for (pair = 0; pair < 50000; pair++) printf "cantando"
  print ""
}' > wide
"$PROGRAM" --class class --student Ana --style vals wide > out
test "$(sed -n 2p out | tr -cd '>' | wc -c)" -eq 199998
test "$(sed -n 3p out | tr -d -- -)" = "$(sed -n 2p wide)"

awk 'BEGIN {
  for (line = 0; line < 50000; line++) print "| N.C. |"
  for (line = 0; line < 50000; line++) print "key: G\n| G | D7 |\n// Coro:"
}' > long
"$PROGRAM" --class class --student Ana --style vals long > out
test "$(grep -cxF -- '| G:q >F#:q >E:q | D:q -:h |' out)" = 50000

cat >> class <<'END'
style: ranchera
meter: 3/4
pattern: root:q rest:h | fifth:q rest:h
stop: root:q root:q
ending: root:q fifth:q root:q
END
awk 'BEGIN {
  for (line = 0; line < 50000; line++) print "| C . D7 | G | G |\nCorte: //"
  for (line = 0; line < 50000; line++) print "| N.C. |"
}' > stops
"$PROGRAM" --class class --student Ana --style ranchera stops > out
test "$(grep -cxF -- '| C:q -:q D:q | G:q -:h | G:q G:q -:q |' out)" = 49999
test "$(grep -cxF -- '| C:q -:q D:q | G:q -:h | G:q D:q G:q |' out)" = 1

awk 'BEGIN {
  for (line = 0; line < 50000; line++) print "| C | G/B | Am | G . G/B | G |"
}' > slashes
"$PROGRAM" --class class --student Ana --style vals slashes > out
row='| C:q -:h | B:q >F#:q >G:q | A:q >B:q >A:q | G:q -:q B:q | G:q >A:q >B:q |'
test "$(grep -cxF -- "$row" out)" = 49999

cat >> class <<'END'
student: Dora
knows: C C# D Eb E F F# G Ab A Bb B
END
awk 'BEGIN {
  print "key: Dm"
  for (line = 0; line < 50000; line++) print "[Coro]\nLa: | F | A# | Dm . Dm6 | A7 ||"
}' > spellings
"$PROGRAM" --class class --student Dora --style vals spellings > out
row='    | F:q >G:q >A:q | A#:q >F:q >E:q | D:q >C:q >B:q | A:q -:h ||'
test "$(grep -cxF -- "$row" out)" = 50000
