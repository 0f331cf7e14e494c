# bassline

bassline is a command for a mariachi teacher whose beginners on guitarrón need written notes. It reads
your chord charts, and prints them with a bass line beneath the chords, aligned with the lyrics. The line
has roots and fifths in your pattern for the song's style, short runs into chord changes, and your stops
and endings. It uses only the notes that the student knows.

The first three sections are all that you need for a first chart. After them come the finer rules, the
limits, and what's proved and what's only tested.

## Print a first sheet

Build the program with `stet build -o bassline`. Then give it a class file, a student's name and a chart.

    $ ./bassline --class examples/class.txt --student Beto examples/cielito-lindo.txt
    title: Cielito Lindo
    style: ranchera valseada
    key: G

    [Coro]
    | G       | G             | C       | C             |
    | G:q -:h | G:q >A:q >B:q | C:q -:h | C:q >B:q >C:q |
      Ay,       ay,             ay,       ay,
    | D7      | D7             | G       | G       // |
    | D:q -:h | D:q >E:q >F#:q | G:q -:h | G:q -:h // |
      can-      ta y no          llo-      res,
    | G             | Em             | Am      | Am            |
    | G:q -:q >F#:q | E:q >F#:q >G:q | A:q -:h | A:q >B:q >C:q |
      porque can-     tando se a-      legran,   cielito
    | D7         | D7             | G       | G           |]
    | D:q  -:h   | D:q >E:q >F#:q | G:q -:h | G:q D:q G:q |]
      lindo, los   cora-            zo-       nes.

| In the bass row | Means |
|-|-|
| `G:q` | G for a quarter note. The lengths are `w h q e s`, from whole to sixteenth. `q.` is dotted, and `h+e` is tied |
| `-:h` | a half rest |
| `>D:q` | a step of a connecting run |
| `??:q` | a spot that the student can't play yet. Standard error names the note to teach |

You can name any number of charts. If you name none, the chart is read from standard input. `--style` gives
the style for songs that don't name one. Here Ana meets a chord whose root she hasn't learned:

    $ printf '| G | G | C | Em |\n  Ay, ay, ay, ay\n' |
        ./bassline --class examples/class.txt --student Ana --style 'ranchera valseada'
    | G       | G            | C       | Em             |
    | G:q -:h | G:q -:q >D:q | C:q -:h | ??:q ??:q ??:q |
      Ay,       ay,            ay,       ay
    bassline: stdin:1: Ana doesn't know E

## Write a chart

    title: Cielito Lindo
    style: ranchera valseada
    key: G

    [Coro]
    | G   | G   | C . D7 | G // |
      Ay,   ay,   ay,      ay,

- A *setting* is a line such as `key: G`. `title:` starts a new song, and `style:` names one of your class
  file's styles. `key:` is optional, but without it the key is guessed.
- Write the chords between bar lines, as `G`, `F#m`, `Bb7`, `Bdim` and `G/B`, or as `Sol`, `Fa#m` and `Sib7`.
  The notes are named as their chord is, in letters or in solfège.
- The symbols in a bar share it equally. `.` holds the chord before it, so `C . D7` is two beats of C and
  one of D7. `%` repeats the bar before, and `N.C.` is silence.
- `//` is a *break*, which takes no time. The band stops there, and no run crosses it. Nor does a run cross
  `N.C.`, `||`, `|]` or `:|`.
- Write the lyrics right below their bars, with each syllable under its chord.
- A *heading* such as `[Coro]`, a comment that starts with `#`, and any other words are printed as they are.

A chart with a mistake prints nothing, and a message gives the line to mend. Any other charts still print.

## Describe your class

The class file has your styles, and the notes that each student knows. You can start from a copy of
examples/class.txt, which has five styles.

    style: ranchera valseada
    meter: 3/4
    pattern: root:q rest:h | fifth:q rest:h
    run: root:q step:q step:q
    run: root:q rest:q step:q
    stop: root:q
    stop: root:e
    ending: root:q fifth:q root:q

    student: Beto
    knows: Sol La Si Do Re Mi Fa#

- A `pattern`'s bars are played in turn, and each has to fill the meter.
- A `run` is the rhythm to play just before a chord change, in place of the pattern. It lasts a bar at most,
  and ends in steps. A style with no `run` gets no runs.
- A `stop` is played just before `//` or N.C., and an `ending` under the song's last chord. Both are optional.
- `knows` lists the student's notes, in letters or in solfège.

## The finer rules

Below, a *part* is a chord's stretch of one bar, a *figure* is one of your stops or endings, and a *mark* is
`??`. NOTES.md has the rules that aren't given here, such as when a run fits.

### Changes of chord

Every change is heard. If a new root, or a chord after a break, has only the pattern's rests in its first
part, its root is played right on the change, so `C . D7` gets `C:q -:q D:q`. The note lasts a beat (the
meter's lower number), or the whole part if that's shorter. A held chord, or G to G7, gets no such note.

### Stops and endings

A style may have any number of `stop` and `ending` figures, in order of preference. A figure has roots,
fifths and rests, and lasts a bar at most. It needs a note, and its first and last notes have to be `root`.

| This part | Takes |
|-|-|
| the last part of a song's last chord, whatever follows it | the first `ending` that fits, or else the first `stop` that fits |
| any other chord's part just before `//` or N.C., whether that's among the bars, repeated by `%`, in a label or on a line of its own | the first `stop` that fits |
| one just before `\|\|`, `:\|` or `\|]` alone | the pattern, since the band doesn't stop there |

A figure fits a part that's at least as long. It replaces the whole part, and any time left over is one more
rest. The figures are those of that bar's style, and if none fits, the pattern is played. An unknown fifth
gives way to the root, and an unknown root is marked. A run may land on a figure unless it opens with a rest.

### Slash chords

Under a slash chord, the note after the slash is played wherever the pattern, or a run that leaves the
chord, has a `root` or a `fifth`. That goes for the chord's first note too.

    $ echo '| C | G/B | Am | D7/F# | G |' | ./bassline --class examples/class.txt --student Beto --style son
    | C           | G/B         | Am          | D7/F#         | G           |
    | -:q C:q G:q | -:q B:q B:q | -:q A:q E:q | -:q F#:q F#:q | G:q D:q G:q |

- The note is spelled as written and named as its chord is, so `D/Gb` gets `Gb`, and `Do/E` gets `Mi`.
  `G/G` is plain G.
- A new bass note over the same root, as in `G G/B` or `G/B G`, is a change, as a new root is. It starts a
  new part, the pattern starts over, and it gets its one beat if that part has only rests. So `G . G/B` in
  a waltz is `G:q -:q B:q`. `G/B G7/B` isn't a change.
- A student who knows the bass note plays it, even without knowing the root. For one who doesn't, it's
  still a change, but the chord gets its root and fifth. Only an unknown root is then marked and reported.
- Stops and endings ignore the slash, and keep the chord's own root and fifth.
- A run's steps are chosen by the two roots, and there's no run between chords with the same root.
- A run always lands on the root. So none leads into a slash chord that opens on its bass note.

### Spelling and added notes

Roots and bass notes print as written, and a step on its chord's root prints as that root does. A fifth or
any other step is never E#, B#, Cb or Fb, or a double sharp or flat. It gets the natural name of its pitch,
or else one sharp for sharps and one flat for flats. So A#'s fifth is `F`, and B## is `C#`.

A note that a chord's name adds is its own, as its third is, so in a run it outranks the key's note and
doesn't bend. That's a major sixth for 6 or 13, a major ninth for 2, 9, 11 or 13, the b9 or #9 as written,
and a perfect fourth for sus, sus4 or 11. So in Am, `| Am6 | E7 |` steps on G and F#.

### Settings

- `style:` and `key:` may change in the middle of a song. A `meter:` is optional, and is checked against
  the style. `título`, `estilo`, `tono` and `compás` work too.
- Settings may stand above their song's title, even with comments or headings such as `[Lado B]` between.
- A song that changes key needs a `key:` above its first bars too. If its first `key:` has a chord above it
  and any bar of the song below it, that line is a mistake in the chart. N.C. may come before it.

### Lines and labels

Any line with a `|` is a line of bars, unless it's a comment or a setting. It may start with a *label*, such
as `Intro:` or `[Intro]`. The lines right below it are its lyrics, up to a blank line, a setting, a comment,
a break or a line that starts with `[`.

A line with no `|`, unless it's a comment or a setting, is read by what's left after any label at its start:

| What's left | Examples | The line is |
|-|-|-|
| only `//` | `//`, `// //`, `Corte: //` | a break, and prints as written |
| only chords, `N.C.`, `%`, `.` and `//`, with at least one `N.C.`, `%` or chord other than a sung "La" | `N.C.`, `Intro: G D7 G`, `D7 . G //` | refused: "these chords need bar lines" |
| anything else | `Coro: La La La`, `. . .`, `La //` | words, unless its label is a break |

Any other word makes the line words. So a `//` or `N.C.` among words, as in `// Ay, mi amor //`, isn't a
break unless it's in a label, and `G D7 G x2` isn't refused. A remark such as `Tonalidad: G` looks like a
label and a chord, so it needs a `#`.

A label with `//` or `N.C.` in it is a break, as in `// Coro: | G |`. On a line with no `|` that isn't
refused, it's one if it's in brackets or nothing follows it. So `[N.C.]`, `[N.C.] Pero sigo`, `// Coro:` and
`Coro (N.C.):` are breaks, which take no time and print as written, but `// Y dijo: adiós //` is a lyric.

### Exit codes

The exit code is 0 even if spots are marked. It's 1 for a mistake in a chart, 2 for one in the options or
the class file or for a file that can't be read as UTF-8, and 3 if output was lost. A closed pipe, as with
`| head`, ends the program with 141.

## Limits

Some things aren't read as you might expect.

| If you write | It's read as | Write instead |
|-|-|-|
| `Ritmo: bolero` | words, so the style doesn't change | `estilo: bolero` |
| `title: Uno   style: bolero` | a title alone, so the style doesn't change | `style: bolero` on a line of its own |
| `[2] canta…` below a verse | the end of the lyrics, so it and the lines below it aren't kept under their chords | `2. canta…` or `(2) canta…` |
| `G D7//` on a line of its own | words, with no notes and no break | `\| G \| D7 // \|` |
| `(N.C.)`, `[Coro] [N.C.]` or `Corte 1:30: //` on a line of its own | words, and no break | `[N.C.]` or `//` on a line of its own, or `\| N.C. \|` for a bar of silence |
| a web link in brackets, such as `[https://example.com]` | a break, because of its `//` | the link in a comment, after `#` |
| `//Y me dijo:` | a break, and not a lyric | the lyric without its `//` or its colon |
| `D7 Coro: \| G \|` | a label, so the D7 gets no notes | `\| D7 \|`, with `[Coro] \| G \|` on the next line |
| `D7//: \|` | a label, so the D7 gets no notes | `D7 // :\|` |
| `A:\| G \|` | a bar of A and a repeat sign, and no label | `[A] \| G \|` |
| `LAM` | A major | `Lam` or `LAm` for A minor |
| `Do7` | C7 | `Ddim7` for D diminished |

Chords that differ only in an added sixth, ninth or fourth share one part. So `D7 . D9` and `Am . Am6` are
each one part, though `D . D7` is two, and `D7 . D9 //` stops on beat 1, before the band's last chord.

A chord that's spelled two ways within a bar is two parts. So `Bb . A#` can get another run or stop than
`A# . A#`, and the same goes for `G . Sol`. Keep to one name.

With no `key:`, the key is guessed from the song's last chord, and the guess can be wrong. A last D7 gives
the key of G, but a last D7#5, D7b5 or D7sus4 gives D. A song in a minor key that ends on its dominant seventh
gets the major key, so `| Am | Dm | E7 |` is played in A major. Write the `key:` of such a song.

When lyrics are widened, the dash of `—Dime` can be parted from its word.

A run reads its two roots as the key spells them, whether that key is written or guessed. So in F, `A#`
gets the same runs as `Bb`. A root that's outside the key is read as written, since the chart can't settle
it. In C, `| C | A# |` and `| C | Bb |` get different runs, so write the name that you mean.

A run's own `root` is played even where the pattern rests. So with `pattern: rest:q root:q fifth:q`,
`run: root:q step:q` plays on beat 1 of `C . D7`, and an earlier run can land there. To keep the rest,
leave the `root` out, as in `run: step:q`.

## What's proved, and what's tested

The proofs cover working out the notes, and a little of reading a chart. `stet prove` checks them for every
input, and `stet test --scripts` runs the tests.

For any song, style and student, once they've been read, it's proved that:
- Every bar's notes and rests add up exactly to its meter.
- Every note is one that the student knows. A note that they don't know is never passed off as a rest: an
  unknown fifth gives way to the root, and an unknown root is marked. Nothing else is marked.
- Apart from a run's steps, every note is its chord's root, fifth or bass note. There's none under N.C.
- No fifth or step is spelled as E#, B#, Cb or Fb, or with a double sharp or flat, except that a step on its
  chord's root is spelled as that root is.
- The line follows the teacher's pattern note for note, except as the other rules here say. The pattern's
  bars are played in turn, and start over after a new root or bass note, a break or a new style.
- Every new root or bass note, and every chord after a break, gets a note before the next chord or bar
  line, even if the pattern has only rests there. Its first note is the root or a mark, unless the next rule
  makes it the bass note.
- Under a slash chord whose bass note the student knows, every note but a run's step or a figure's is that
  bass note. Figures ignore the slash, so only they can have a mark there.
- If the pattern has a note for a chord, no run or figure leaves that chord without a note or a mark.
- A figure is played only in the last chord's last part, or in a part just before `//` or N.C. There the
  first that fits is played whole, in the teacher's rhythm, and its last note is the root or a mark.
- If no figure fits the last chord's last part, the pattern's fifths there become roots, or the bass note.
- A run is added wherever one of the teacher's fits, in that run's rhythm, and nowhere else. None fits
  unless the next chord opens on a new root, so none leads into a slash chord's bass note.
- From its first step on, a run moves by half and whole steps, and lands on the next chord's root, right on
  the change. It may leap to that first step, as in `G:q -:q >D:q` before C.
- No run leads into a chord that comes after a break, into silence or off the end of the song.

Of reading a chart that's accepted, it's proved that:
- Once a line of bars has been split into its label, chords and other signs, each `//`, `||`, `|]` and `:|`
  among those signs is a break where it's written, and each `//` stops the band.
- A break at the end of a line isn't lost over any lines below it that have no `|`.
- Dividing a bar among its symbols keeps each chord and break on its beat.
- Within a song, no bar that has a key comes after a chord that has none.

The rest is only tested, and a slip there could still put a wrong note on the sheet. The tests check that:
- The class file is read rightly, and a chart is split rightly into lines, labels, chords and other signs.
- Each chord, dot and `%` stands for what it should. That includes a chord's fifth, bass note and added
  notes, that `G/G` is G, and any `//` that `%` repeats.
- A good chart is accepted and gets no break where none is written, and a bar line alone doesn't stop the band.
- A break is found in a label or on a line with no bar lines. Chords are refused if they have no bar lines,
  or if a stray colon makes them a label.
- Each bar is under the right style and key, and a break at the end of one line of bars is handed on to the next.
- A run steps through the right notes, and the right run is chosen if several fit. The proof that a run is
  added where it fits takes those notes as the program finds them.
- Writing A# for Bb, or the like, changes no pitch or rhythm in a song whose roots are all in its key, and
  that has one name for each pitch.
- A fifth or a step gets a sharp or a flat as it should, and each note is printed under its right name.
- The sheet is printed and aligned rightly, and marks and mistakes are reported.

The tests draw class files and charts with several songs, every kind of sign, solfège, slash chords,
changes of style and key, and up to three verses of Spanish with accents and tabs. They check the rules and
the alignment on the printed sheet, and compare its notes with those of a plain model, src/plain_line.tests.
