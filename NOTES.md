# Notes

## Open questions about the spec
- **What is a "written break"?** All of these are taken as one: `//`, `N.C.`, a double or final bar line, a closing repeat sign, and the end of a song. A new line, a blank line or a heading such as `[Coro]` isn't, so a run can lead into the next verse.
- **What is an "impossible spot"?** An unknown fifth gives way to the root, as a beginner would play it. An unknown root has no stand-in, even if the student knows the fifth: it's marked, so that the teacher sees it.
- **Does a known note have an octave?** No. The guitarrón plucks each note in octaves, so a student who knows G knows every G, and one who knows F# knows Gb.
- **Should G/B put B in the bass?** The spec asks for roots and fifths, and for runs that land on the root, so G/B is played as G.

## Rules that must always hold
1. Every bar's notes and rests add up exactly to its meter.
2. My student is never asked to play a note that they don't know.
3. A spot that my student can't play is marked, and never passed off as a rest.
4. A connecting run moves by step, and lands on the new chord's root right on the change.
5. A run never crosses a written break.
6. Outside a run, the bass plays only the root or the fifth of the chord above it, and nothing under N.C.
7. No chord or word of my chart is lost, and each chord stays over its syllable, with its first note beneath it.
