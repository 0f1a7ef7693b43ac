# Notes

## Open questions
Should a `)` that finishes a tagged word's spelling break a set phrase? Today it does, as any `)` between two words would. So with "Kollege Meier" listed, `[Kollege(n)=Kollege] Meier` is read as separate words with no warning, though `[Kollegen=Kollege] Meier` needs brackets. Rule 7 could be read as forbidding that.

## Rules that must always hold
1. I'm never asked to use a word that my group hasn't been taught, unless it's explained right there, and never grammar that we haven't been taught.
2. I can't copy a gap's answer from anywhere else in its exercise.
3. Every review that falls due is in that lesson's exercises, and whatever I'm still owed is in the first lesson that isn't kept, or else my tutor is asked for it there.
4. What I've learned keeps coming back, and each wait is longer than the last.
5. My tutor is only asked for a sentence when the bank has none left that would do.
6. The key has the right answer to each of my questions, and words that I have to put in order aren't in order already.
7. A listed set phrase whose words stand together is never read as separate words, unless my tutor has bracketed them that way.
8. A figure that I have to put in order has the sign and the decimal point that it has in the key, within the limits that README.md gives for figures such as `-½`, `-€ 5` and `[10%]-[12%]`.
9. Every sentence that's left out has a warning that gives its line.
10. A lesson that my tutor has marked as handed out never changes, in workbook or key, even after a run that failed or was cut short.
11. A hint is always the dictionary form that my tutor tagged its gap's word with.
12. Where it's unclear whether a sentence starts, a capital never lets one word pass for another.
13. The key never joins two words that my tutor typed a space between, unless that space is beside `=` or `+`.
14. A run never lets more people read a file that it replaces. One that's cut short leaves no answers in a file that's more open than the one they're meant for.

## Other rules that a user would notice

### Words and names
- A name that's also in words.csv, with the same apostrophes, counts as a word, and has to be taught or explained.
- Punctuation at a word's ends is part of it if it's listed that way, as with "Nr.". If it's listed both with and without, as with "Art." and "Art", it needs brackets wherever it could be either.
- An invisible character beside a word, such as a zero-width space or a direction mark, counts as punctuation, but doesn't break a set phrase, or part a decimal point from its figure.
- If two words only have spaces just inside both of their brackets, the second space is kept, so `[Hallo ],[ Anna]` is "Hallo, Anna".
- If several entries differ only in their apostrophes, a word or a tag that has those of none of them is left out. The outline's words need the same apostrophes as in words.csv.

### Capitals
- The marks that end a listed or bracketed word count toward where a sentence starts, so it's unclear after `[Achtung:]`. An apostrophe, a hyphen or a `)` that finishes its spelling doesn't count.
- A `!` or `?` starts a sentence even after the dot of a figure or an abbreviation. Two full stops or more aren't a single one, even with spaces between them. A figure that ends in a sign, as in "12 €.", can end a sentence.
- Other scripts' stops, such as `。` or the Greek question mark, leave it unclear whether a sentence starts. The commas of Chinese, Japanese and Arabic count as commas.
- A word counts as listed both with and without its capital whatever apostrophes the two entries have. Unless it's inside a sentence, a word that starts with I needs a tag if it's listed with the Turkish dotless ı.

### Figures
- A minus sign is also kept before a currency sign or a decimal point, as in "-€5" and "-.5". The sign and the point may stand outside a figure's brackets, as in `-[8]` and `.[5]`. A dash between two digits, as in `[10]-[12]`, is no sign.
- A word that only starts with a figure gets its sign and its point too. So "-5°C" isn't the listed "5°C", nor ".5mm" the listed "5mm", and each needs a tag or an entry of its own.

### Set phrases
- In looking for a set phrase, a contraction stands for its words in their order, so `[I'm=I+be] sorry` has "be sorry". Brackets may divide one of the phrase's words, so `[s'=si]il vous plaît` has "s'il vous plaît". The phrase's own punctuation may be left out, so "Yes please" has the listed "yes, please".
- A warning about brackets names each set phrase in the sentence that needs them, as words.csv spells it, including all the entries that differ only in their apostrophes.

### Choosing sentences
- A sentence with the same text as an earlier one in the bank is a repeat, and is left out, even if it has other tags or another translation. Two that differ only in their apostrophes aren't repeats.
- Sentences with fewer words to explain are chosen first, then those that the group has seen least, then those that meet the most needs.
- A sentence may serve several topics, and may come back in a later lesson. A lesson has no limit on its length.
- The same course and kept lessons always give the same files. A change to the bank may change any lesson that isn't kept, and that lesson's code and the edition code then change too.

### Exercises
- About a third of a lesson's sentences go to each kind of exercise. Translation is into the language that's being learned.
- A gap asks for a new, due or owed word, in a sentence of two words or more. An ordering needs three, and drops the punctuation.
- With hints on, a tagged word that's new, due or owed is tried as the gap before any untagged one, even a new one. But a tagged word that's even partly explained, such as `[zum=zu+der]` with "der" untaught, is never the gap. An untagged word is only the gap if each tagged one is explained or would give an answer away.
- A gap's answer counts as printed if its letters appear anywhere in the exercise, even inside a longer word, whatever their case, accents and punctuation, as with "E-Mail" and "email". They may run on over spaces from the start of a word, as with "Callcenter" and "call center". So very short words are seldom gaps, and get practiced in the other exercises.
- A contraction's hint has all the words of its tag, including a name, so `[Anna's=Anna+be]` shows "(Anna + be)".

### Pages
- The paper isn't known, so an untaught word is explained under every question that uses it, and the question is kept in one piece when it's printed.
- Headings and instructions are in English, whatever language the translations are in.
- A sentence, translation or meaning that mixes directions, such as Hebrew with a Latin name, runs from right to left if most of the bank's sentences, or translations, have right-to-left letters.

### Kept lessons
- `handed out for` has to come after `groups`, as any `for` does. A second line for a group, or for everyone, is a mistake even if it has the same number.
- A kept lesson's questions pay off what they were tagged with when it was built. Its sentence counts as seen while the bank has its text, even with another translation or other tags.
- A missing review only becomes owed once its lesson is handed out, and the later reviews keep their places. One that's due on an owed topic is in both of the key's lists, and has no request apart from the one for `catch-up`.
- For a topic that gets some of what's owed, but not all, "Catching up" shows the place of its first question.
- A kept lesson's workbook or key that has been removed is made again from the record.
- A group with no earlier build (exit 2) is reported before another group's kept lesson that now teaches other topics (exit 1). Only mistakes that show in the course's own files come before it.

### Files
- A course's file is refused if it's a link to one outside its folder, such as a shared bank, so that a course can't make the program read other files.
- A run replaces its own files in the output folder, and leaves others alone, including those of a group that has been dropped.
- If any group's workbook, key or record is a link, the run changes nothing and exits with 3, or with 2 if the link keeps it from reading lessons that are to be kept. If requests.csv is a link, it's replaced by a file that only its owner can read.
- A read-only key, record or requests.csv is replaced, and stays read-only. A read-only workbook is refused.
- A mistake in the course writes nothing. A run that's cut short may leave a workbook whose key has only the kept lessons, or with no key if none are kept, but never with another edition's.
