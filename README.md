# bassline

Adds a guitarrón line beneath mariachi chord charts. It plays roots and fifths in the teacher's
pattern for the song's style, adds short runs into chord changes, and uses only the notes that a
student knows.

Build it with `stet build -o bassline`, and then:

    ./bassline --class examples/class.txt --student Beto examples/cielito-lindo.txt

It takes any number of charts, or standard input. `--style` is for songs that don't name a style.

    $ printf '| G | G | C | Em |\n  Ay, ay, ay, ay\n' |
        ./bassline --class examples/class.txt --student Ana --style 'ranchera valseada'
    | G       | G            | C       | Em       |
    | G:q -:h | G:q -:q >D:q | C:q -:h | ??:q -:h |
      Ay,       ay,            ay,       ay
    bassline: stdin:1: Ana doesn't know E

| In the bass row | Means |
|-|-|
| `G:q` | G for a quarter note. The lengths are `w h q e s`, from whole to sixteenth. `q.` is dotted, and `h+e` is tied |
| `-:h` | a half rest |
| `>D:q` | a step of a connecting run |
| `??:q` | a spot that the student can't play yet. Standard error names the note to teach |

The exit code is 0 even if spots are marked. It's 1 for a mistake in a chart, 2 for one in the options
or the class file or for a file that can't be read as UTF-8, and 3 if output was lost. A chart with a
mistake prints nothing, and the others still print.

## The class file

    style: ranchera valseada
    meter: 3/4
    pattern: root:q rest:h | fifth:q rest:h
    run: root:q step:q step:q
    run: root:q rest:q step:q

    student: Beto
    knows: Sol La Si Do Re Mi Fa#

A pattern's bars are played in turn, and each has to fill the meter. A `run` is the rhythm to play just
before a chord change, in place of the pattern: at most a bar, ending in steps. A style with no `run`
gets no runs. examples/class.txt has more styles.

## Charts

    title: Cielito Lindo
    style: ranchera valseada
    key: G

    [Coro]
    | G   | G   | C . D7 | G // |
      Ay,   ay,   ay,      ay,

- Any line with a `|` is a line of bars, and may start with a label such as `Intro:`. The lines right
  below it are its lyrics. Other words, and comments that start with `#`, are printed as they are.
- `title:` starts a new song. `style:` and `key:` may change in the middle of one. `key:` is optional,
  and so is `meter:`, which is checked against the style. `título`, `estilo`, `tono` and `compás` work too.
- Chords are written `G`, `F#m`, `Bb7`, `Bdim` or `Sol`, `Fa#m`, `Sib7`. Notes are named as their chord is.
- The symbols in a bar share it equally. `.` holds the chord before it, so `C . D7` is two beats of C and
  one of D7. `%` repeats the bar before, and `N.C.` is silence.
- `//` is a break, which takes no time. No run crosses it, nor `N.C.`, `||`, `|]` or `:|`.

A line with no `|`, unless it's a comment or a heading such as `key: G`, is read by what's left after
any label at its start, such as `Intro:` or `[Intro]`:

| What's left | Examples | The line is |
|-|-|-|
| only `//` | `//`, `Corte: //` | a break, and prints as written |
| only chords, `N.C.`, `%`, `.` and `//`, with at least one `N.C.`, `%` or chord other than a sung "La" | `N.C.`, `Intro: G D7 G`, `D7 . G //` | refused: "these chords need bar lines" |
| anything else | `Coro: La La La`, `. . .`, `La //` | words |

Any other word makes the line words. So a `//` or `N.C.` among words, as in `// Ay, mi amor //`, isn't a
break, and `G D7 G x2` isn't refused. A remark such as `Tonalidad: G` looks like a label and a chord, so
it needs a `#`.

NOTES.md has the finer rules, such as when a run fits.

## What's proved, and what's tested

For any song's bars, any style and any student, it's proved of the bass line that's worked out that:
- Every bar's notes and rests add up exactly to its meter.
- Every note is one that the student knows. A spot is marked only where they don't know the chord's root.
- When a stretch of pattern is given its notes, one that can't be played is marked, and never made a rest.
- A run moves by half and whole steps, and lands on the next chord's root, right on the change.
- No run leads into a chord that comes after a break, into silence or off the end of the song.
- Outside a run, every note is its chord's root or fifth, and there's none under N.C.

The rest is only tested: reading the files (which includes finding the breaks, refusing music that has no
bar lines, and which fifth a chord has), following the pattern's rhythm, that a run is added where one fits
and which one, and printing and aligning the sheet. The tests also read the printed sheets of generated
charts, and check the bars, notes, runs, breaks and alignment there.
