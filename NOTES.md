# Notes

## Rules that must always hold
1. Every bar's notes and rests add up exactly to its meter.
2. My student is never asked to play a note that they don't know.
3. A spot that my student can't play is marked, and never passed off as a rest.
4. A connecting run moves by step, and lands on the new chord's root right on the change. So none leads into a slash chord that opens on its bass note.
5. A run never crosses a written break, whether its label stands before the bars or on a line of its own.
6. Outside a run, the bass plays only the root, the fifth or the written bass note of the chord above it, and nothing under N.C.
7. No chord or word of my chart is lost, and each chord stays over its syllable, with its first note beneath it.
8. A line that holds only chart symbols, with a chord or N.C. among them, is never passed off as words, apart from a sung "La".
9. No bar takes its key from a `key:` that's written below it, or from the chords below that `key:`.
10. Every new root or bass note, and every chord after a break, gets a note before the next chord or bar line: its bass note where rule 12 asks for that, and otherwise its root or a mark.
11. Wherever a stop or an ending fits, it's played in my rhythm, and the last note before the silence is the root or a mark.
12. Under a slash chord whose bass note my student knows, every note but a run's step, a stop or an ending is that bass note.
13. No note is printed as E#, B#, Cb or Fb, or with a double sharp or flat, unless I wrote it so.
14. In a song whose roots are all in its key, writing A# for Bb throughout, or the like, changes no pitch or rhythm, so long as each pitch has one name.

## Other rules that a user would notice
- A written break is `//`, `N.C.`, a double or final bar line, a closing repeat sign, or the end of a song. A new line, a blank line or a heading such as `[Coro]` isn't one, so a run can lead into the next verse.
- An unknown fifth gives way to the root. An unknown root is marked wherever it's to be played, even if the student knows the fifth. So a stop on Em/G is marked for one who knows G but not E.
- Notes have no octave: a student who knows G knows every G, and one who knows F# knows Gb.
- A bass note goes by its pitch, so `F#/Gb` is plain F#, and `D/F# D/Gb` isn't a change. A new root over the same bass note, as in `G/B Bm`, is one.
- A pattern starts over at the first bar line on or after a new root or bass note, a break or a new style. G to G7 isn't a new root.
- Unless a bass note is played, the first note after a change or a break is the root, and a song's last chord has no fifths in its last bar, whatever the pattern has there, and even if N.C. follows it. Only a stop or an ending puts a fifth there. After a `//` in that bar, only what follows is the last chord.
- A change in the middle of a bar cuts a long note, and the new chord takes the rest of it.
- A chord's part goes on through dots and the same chord written again, so `G . G/G` is one part. It also goes on through a chord that differs only in an added sixth, ninth or fourth, as in `D7 . D9` or `Am . Am6`, and each step of a run there goes by the chord that it starts under. A `//` or any other chord starts a new one, so in `G . G7 //` or `G . G/B //` the stop has to fit the last beat.
- A song's first chord, and a chord after N.C., is a new root. The root that's added on a change is that chord's first note, so a fifth may come next. A run may land on it, follow it, cut it short or replace it.
- If no stop fits, the pattern plays up to the silence, even if it ends on a fifth or a bass note. So a song that ends on G/B with no figure ends on B, if the student knows it.
- A song has one ending, on its last written chord, even if that's inside a repeat. A `|]` with chords of the same song after it gets none.
- The time that a figure leaves over is a rest of its own, even after a rest of the figure.
- A run fits if it lies within the old chord's part of one bar, leaves that chord a note (or a mark) of its own, has only steps that the student knows, and doesn't start its steps on the old root. They may start on its bass note, so `G/B | C` can get `B:q -:q >B:q`.
- There's no run between chords with the same root, or where the bass rests on the change. So a style that rests on beat 1 has no runs into a bar line, unless the new chord gets its root there from a figure, from its own run or because its part has only rests.
- A run that fills the gap between the two roots exactly is chosen first. Otherwise the teacher's first that fits is, by the shorter way around if it can be.
- A run's notes come from the key, except where the old chord has its own: its root, third, fifth, seventh or an added note. A note of the key bends to avoid a step and a half, as F does in E F# G# A.
- A minor key's notes are those of its natural scale, so G# is outside Am. At a change of key, a run reads both roots in the key of its own bar.
- With no `key:`, the key is the song's last chord, or the major key that it leads to if it's a dominant seventh with a third and a perfect fifth, such as D7, D9 or D7b9.
- A `style:`, `key:` or `meter:` may stand above its song's title, with only blank lines, comments or other settings between them, or anywhere above the first song's. One that's in the same paragraph as an earlier title stays with that song, even if it has no bars. In all of this, a line with only a heading in brackets, such as `[Lado B]` or `[Lado B]:`, counts as a comment, but a break such as `[N.C.]` counts as words.
- A bar is refused, and not guessed at, if it's empty or its symbols don't divide its beats, like two chords in 3/4. So is a chart with no bars.
- On a line with no bar lines, the label is what's in brackets at its start, with or without a colon after them, or else all up to its first colon. So `Intro:G D7` is refused too. `// //` is a break, as `//` is.
- `N.C. :` or `D7 N.C.:` on a line of its own is a break, like any label with `N.C.` in it, though it's refused before bars.
- A label with an inner colon and no space after that, like `1:30 (N.C.):`, is a break on a line of its own, just as it is before bars.
- On a line of bars, a label that has only chart symbols before its colon is refused, as in `C . D7 : |`, `La : |` or `. . . : |`. It may still be only `//`, or one chord name or N.C. with the colon right after it and only `//` before it, as in `La:` or `// A:`.
- `%` repeats the last bar that's written out, with the chords that its dots held and any `//` inside it. So in `| G | . . D7 | % |` it's G G D7.
- Repeats aren't written out, and a run may lead into `|:`.
- Where the notes need more room, chords and lyrics are widened together, and a word that's split gets hyphens. Punctuation and quotes, though not a dash, stay with their word, even if a chord is written right above a closing mark or right after an opening one. Tabs there stop every 8 columns. Long lines aren't wrapped.
- A line also ends at a lone CR or a word processor's line break, and a byte order mark at its start is dropped.
- The names of styles and students match in any case, but accents count.
