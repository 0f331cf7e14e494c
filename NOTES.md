# Notes

## Open questions about the spec
None.

## Rules that must always hold
1. Every bar's notes and rests add up exactly to its meter.
2. My student is never asked to play a note that they don't know.
3. A spot that my student can't play is marked, and never passed off as a rest.
4. A connecting run moves by step, and lands on the new chord's root right on the change.
5. A run never crosses a written break, whether its label stands before the bars or on a line of its own.
6. Outside a run, the bass plays only the root or the fifth of the chord above it, and nothing under N.C.
7. No chord or word of my chart is lost, and each chord stays over its syllable, with its first note beneath it.
8. A line that holds only chart symbols, with a chord or N.C. among them, is never passed off as words, apart from a sung "La".
9. No bar takes its key from a `key:` that's written below it, or from the chords below that `key:`.
10. Every new root, and every chord after a break, gets its root or a mark before the next chord or bar line.
11. Wherever a stop or an ending fits, it's played in my rhythm, and the last note before the silence is the root or a mark.

## Other rules that a user would notice
- A written break is `//`, `N.C.`, a double or final bar line, a closing repeat sign, or the end of a song. A new line, a blank line or a heading such as `[Coro]` isn't one, so a run can lead into the next verse.
- An unknown fifth gives way to the root. An unknown root is marked, even if the student knows the fifth.
- Notes have no octave: a student who knows G knows every G, and one who knows F# knows Gb.
- G/B is played as G.
- A pattern starts over at the first bar line on or after a new root, a break or a new style. G to G7 isn't a new root.
- The first note after a new root or a break is the root, and a song's last chord has no fifths in its last bar, whatever the pattern has there, and even if N.C. follows it. Only a stop or an ending puts a fifth there. After a `//` in that bar, only what follows is the last chord.
- A change in the middle of a bar cuts a long note, and the new chord takes the rest of it.
- A chord's part goes on through dots and the same chord written again, so `G . G/B` is one part. A `//` or any other chord starts a new one, so in `G . G7 //` the stop has to fit the one beat of G7.
- A song's first chord, and a chord after N.C., is a new root. The root that's added on a change is that chord's first note, so a fifth may come next. A run may land on it, follow it, cut it short or replace it.
- If no stop fits, the pattern plays up to the silence, even if it ends on a fifth.
- A song has one ending, on its last written chord, even if that's inside a repeat. A `|]` with chords of the same song after it gets none.
- The time that a figure leaves over is a rest of its own, even after a rest of the figure.
- A run fits if it lies within the old chord's part of one bar, leaves that chord a note (or a mark) of its own, has only steps that the student knows, and doesn't start its steps on the old root.
- There's no run between chords with the same root, or where the bass rests on the change. So a style that rests on beat 1 has no runs into a bar line, unless the new chord gets its root there from a figure, from its own run or because its part has only rests.
- A run that fills the gap between the two roots exactly is chosen first. Otherwise the teacher's first that fits is, by the shorter way around if it can be.
- A run's notes come from the key, except where the old chord has its own sharp or flat. A note of the key bends to avoid a step and a half, as F does in E F# G# A.
- With no `key:`, the key is the song's last chord, or the major key that it leads to if it's a dominant seventh.
- A `style:`, `key:` or `meter:` may stand above its song's title, with only blank lines, comments or other headings between them, or anywhere above the first song's. One that's in the same paragraph as an earlier title stays with that song, even if it has no bars.
- A bar is refused, and not guessed at, if it's empty or its symbols don't divide its beats, like two chords in 3/4. So is a chart with no bars.
- On a line with no bar lines, the label is what's in brackets at its start, with or without a colon after them, or else all up to its first colon. So `Intro:G D7` is refused too. `// //` is a break, as `//` is.
- `N.C. :` or `D7 N.C.:` on a line of its own is a break, like any label with `N.C.` in it, though it's refused before bars.
- A label with an inner colon and no space after that, like `1:30 (N.C.):`, is a break on a line of its own, just as it is before bars.
- On a line of bars, a label that has only chart symbols before its colon is refused, as in `C . D7 : |`, unless it's one name with the colon right after it, like `A:`.
- `%` repeats the last bar that's written out, with the chords that its dots held and any `//` inside it. So in `| G | . . D7 | % |` it's G G D7.
- Repeats aren't written out, and a run may lead into `|:`.
- Where the notes need more room, chords and lyrics are widened together, and a word that's split gets hyphens. Punctuation and quotes stay with their word, even if a chord is written right above a closing mark or right after an opening one. Tabs there stop every 8 columns. Long lines aren't wrapped.
- A line also ends at a lone CR or a word processor's line break, and a byte order mark at its start is dropped.
- The names of styles and students match in any case, but accents count.
