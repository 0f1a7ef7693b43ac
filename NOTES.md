# Notes

## Open questions
The spec is a brief, so these were decided here. The owner may want another answer.

- **What counts as printing a gap's answer?** The strictest reading: its letters appear anywhere in the exercise, even inside a longer word, in an English line or in the heading, whatever their case and accents. So very short words are seldom gaps, and get practiced in the other exercises.
- **What is a page?** The workbooks are HTML, and the paper isn't known. So an untaught word is explained under every question that uses it, and the question is kept in one piece when it's printed.
- **How wide are the intervals?** They double, and are counted in lessons: reviews fall 1, 3, 7, 15, … lessons after the teaching. Grammar is reviewed as words are.
- **Does a missing review move to the next lesson?** No. It's listed for the lesson where it fell due, and the later ones keep their places.
- **Are names and numbers words?** The names that the outline lists, and figures such as 12 or €, need no teaching.

## Rules that must always hold
1. I'm never asked to use a word that my group hasn't been taught, unless it's explained right there, and never grammar that we haven't been taught.
2. I can't copy a gap's answer from anywhere else in its exercise.
3. Every review that falls due is in that lesson's exercises, or else my tutor is told that it's missing.
4. What I've learned keeps coming back, and each wait is longer than the last.
5. My tutor is only asked for a sentence when the bank has none left that would do.
6. The key has the right answer to each of my questions, and words that I have to put in order aren't in order already.
