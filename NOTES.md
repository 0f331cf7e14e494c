# Notes

## Rules that must always hold
1. Every bar's notes and rests add up exactly to its meter.
2. My student is never asked to play a note that they don't know.
3. A spot that my student can't play is marked, and never passed off as a rest.
4. A connecting run moves by step, and lands on the new chord's root right on the change. So none leads into a slash chord that opens on its bass note.
5. A run never crosses a written break, whether its label stands before the bars or on a line of its own.
6. Outside a run, the bass plays only the root, the fifth or the written bass note of the chord above it, and nothing under N.C.
7. No chord or word of my chart is lost, and each chord stays over its syllable, with its first note beneath it.
8. A line that holds only chart symbols, with a chord or N.C. among them, is never passed off as words, apart from a sung "La".
9. No bar takes its key from a `key:` that's written below it, or from the chords below that `key:`.
10. Every new root or bass note, and every chord after a break, gets a note before the next chord or bar line: its bass note where rule 12 asks for that, and otherwise its root or a mark.
11. Wherever a stop or an ending fits, it's played in my rhythm, and the last note before the silence is the root or a mark.
12. Under a slash chord whose bass note my student knows, every note but a run's step, a stop or an ending is that bass note.
13. No note is printed as E#, B#, Cb or Fb, or with a double sharp or flat, unless I wrote it so.
14. In a song whose roots are all in its key, writing A# for Bb throughout, or the like, changes no pitch or rhythm, so long as each pitch has one name.

## Other rules that a user would notice

### Notes and patterns
- Notes have no octave, and go by their pitch. A student who knows G knows every G, and one who knows F# knows Gb. `F#/Gb` is plain F#, and `D/F# D/Gb` isn't a change.
- An unknown root is marked wherever it's to be played, even if the student knows the fifth. So a stop on Em/G is marked for one who knows G but not E.
- A song's first chord, a chord after N.C., and a new root over the same bass note, as in `G/B Bm`, are all changes. The pattern starts over at the first bar line on or after a change, a break or a new style.
- A change in the middle of a bar cuts a long note, and the new chord takes the rest of it.
- The root that's added on a change is that chord's first note, so a fifth may come next. A run may land on it, follow it, cut it short or replace it.
- A chord's part goes on through dots and the same chord written again, as in `G . G/G`. A `//` starts a new one, and so does any chord that differs in more than an added sixth, ninth or fourth, so in `G . G7 //` or `G . G/B //` the stop has to fit the last beat.

### Stops and endings
- A song has one ending, on its last written chord, even if that's inside a repeat or N.C. follows it. After a `//` in the last bar, only what follows is the last chord. A `|]` with chords of the same song after it gets no ending.
- If no figure fits, the pattern plays up to the silence, even if it ends on a bass note or, before the last chord's last part, on a fifth. So a song that ends on G/B with no figure ends on B, if the student knows it.

### Runs
- A new line, a blank line or a heading such as `[Coro]` isn't a break, so a run can lead into the next verse. Repeats aren't written out, and a run may lead into `|:`.
- A run fits if it lies within the old chord's part of one bar, leaves that chord a note (or a mark) of its own, has only steps that the student knows, and doesn't start its steps on the old root. They may start on its bass note, so `G/B | C` can get `B:q -:q >B:q`.
- There's no run where the bass rests on the change. So a style that rests on beat 1 has no runs into a bar line, unless the new chord gets its root there from a figure, from its own run or because its part has only rests.
- A run that fills the gap between the two roots exactly is chosen first. Otherwise the teacher's first that fits is, by the shorter way around if it can be.
- A run's notes come from the key, except where the old chord has its own: its root, third, fifth, seventh or an added note. Each step goes by the added notes that it starts under. A note of the key bends to avoid a step and a half, as F does in E F# G# A.
- A minor key's notes are those of its natural scale, so G# is outside Am. At a change of key, a run reads both roots in the key of its own bar.
- With no `key:`, the key is the song's last chord, or the major key that it leads to if it's a dominant seventh with a third and a perfect fifth, such as D7, D9 or D7b9.

### Reading and printing
- A setting above a title belongs to that song if only blank lines, comments, headings or other settings are between them, or if it's the first song. One that's in the same paragraph as an earlier title stays with that song, even if it has no bars. A heading may have a colon after it, as in `[Lado B]:`, but a break such as `[N.C.]` isn't a heading.
- A label is what's in brackets at the start of a line, with or without a colon after them, or else all up to the first colon that ends a word, as in `1:30 (N.C.):` or `N.C. :`. Before bars, it's refused if it has only chart symbols before its colon, as in `C . D7 : |`, `La : |` or `. . . : |`, unless they're only `//`, or one chord name or N.C. with the colon right after it and only `//` before it, as in `La:` or `// A:`. On a line with no bar lines, what's left after the label starts at any first colon, so `Intro:G D7` is refused.
- A bar is refused, and not guessed at, if it's empty or its symbols don't divide its beats, like two chords in 3/4. So is a chart with no bars.
- `%` repeats the last bar that's written out, with the chords that its dots held and any `//` inside it. So in `| G | . . D7 | % |` it's G G D7.
- Where the notes need more room, chords and lyrics are widened together, and a word that's split gets hyphens. Punctuation and quotes, though not a dash, stay with their word, even if a chord is written right above a closing mark or right after an opening one. Tabs there stop every 8 columns. Long lines aren't wrapped.
- A line also ends at a lone CR or a word processor's line break, and a byte order mark at its start is dropped.
- The names of styles and students match in any case, but accents count.
