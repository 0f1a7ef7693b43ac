# Reviews

## 2027-01-08, at 5c1e00d
Five bugs, each seen in the built program. None loses data or changes a kept lesson.

### What was tried
- Text: direct speech, two sentences in a row, apostrophes, figures and their signs, contractions, answers in other cases and accents, odd names of groups, and each setting's edges. 1,500 courses of random odd text, with hints on, gave no crash.
- CSV: stray quotes, short rows, cells of several lines, repeated columns, and the same bank twice.
- Kept lessons: each saved file cut short, emptied, removed, linked or replaced by another group's, an emptied bank, and hints turned on. Each run kept the lessons, or refused and changed nothing. They also survived 400 rounds of two runs at once, killed at random.
- Output through a link, into the course's folder, and into a folder inside it.
- Size: the 30,000-sentence course took 1 to 6 seconds, with hints, with 99 lessons kept, with 999 sentences per topic, or as one lesson.

The pages were read as HTML, and not seen in a browser.

### Bugs, worst first
Each outline starts with `title: T`, `groups: g` and `names: Anna, Paul`. words.csv has every word that's taught or used in a tag. No sentence has grammar. Every run exits with 0, and has no warning.

**1. An untaught word is set if it starts direct speech, or a sentence after a listed phrase.**

    lesson: A
    words: Morgen, sagen, kommen, Wie bitte?
    lesson: B
    words: morgen

- Input: "Morgen" means morning, and "morgen" tomorrow. The bank has `Anna [sagt=sagen]: „Morgen [kommt=kommen] Paul.“`, or else `[Wie bitte?] Morgen [kommt=kommen] Paul.`
- Right: it's left out with the warning `"Morgen" needs a tag`, as `Morgen [kommt=kommen] Paul.` is. NOTES.md says that a sentence's first word needs a tag if it's listed both ways, and SPEC.md that no word is used before it's taught or explained.
- Seen: lesson 1 sets either one with no explanation. The first becomes `Anna sagt: „____ kommt Paul.“`, whose answer is the untaught "tomorrow". Lesson 2's key counts it as the review of "morning", and requests.csv asks for both sentences on "morgen".
- The same happens after `Anna:`, after `…` and after a listed `Danke!`. With the name Will and an untaught "will", `Anna [asks=ask], "Will Paul come?"` is set too.

**2. A set phrase is read as separate words if its apostrophe is curly in one file and straight in the other.**
- Input: lesson 1 teaches `what, be, up`, and lesson 2 `what's up`. The bank has `[What’s=what+be] up, Anna?`, with ’ as a word processor types it.
- Right: it's left out with `"what's up" needs brackets`, as it is when both apostrophes are straight. The apostrophe's shape doesn't make it another phrase, and rule 7 of NOTES.md says that a phrase is never read as separate words.
- Seen: lesson 1 sets `____ up, Anna?`, with the phrase neither taught nor explained, and lesson 2 asks for both sentences on it.
- The same happens with the apostrophes the other way round, and with `[s’=si]il vous [plaît=plaire]` for the listed `s'il vous plaît`.

**3. A figure becomes another figure among the words to put in order.**
- Input: a lesson teaches `add, mm`. The bank has `Add .5 mm.`, translated as `Addiere .5 mm.`, or the same with `-½`.
- Right: the tile is `.5`, or `-½`. README.md says that a figure needs no tag, and rule 8 that it has the sign that it has in the key.
- Seen: the tiles are `5`, `add`, `mm`, or `½`, `add`, `mm`, which can't make the key's `Add .5 mm.` or `Add -½ mm.` Yet `-.5` and `-1½` stay whole.
- `0,5 ‰`, the Chinese `50％` and the Arabic `٥٠٪` lose their signs too, though `50 %` keeps its own.

**4. Words to put in order can be in order already, but for a capital.** This is rare.
- Input: 17 lessons, of which only the last teaches a word, `nein`. The bank has `Anna: „[Nein=nein], nein!“`, translated as `Anna: "No, no!"`
- Right: another order, or a translation, by rule 6.
- Seen: the tiles are `Anna`, `nein`, `Nein`.

**5. With hints on, an untagged word is the gap in place of a contraction that's partly explained.** This is slight, and it may be the rule's wording that should change.
- Input: `gap hints: yes`, and a lesson that teaches `zu, Rhein`, but not "der". The bank has `[Zum=zu+der] Rhein!`, translated as `To the Rhine!`
- Right: `____ (zu + der) Rhein!` NOTES.md says that an untagged word is only the gap if each tagged one would give an answer away. Here "zu" is new, and nothing would print "zum".
- Seen: `Zum ____!`, with "der = the" below it.

### For the owner to decide
Each was tried. Most are deliberate, but could hurt.

- **Should a handed-out lesson be lost without a warning?** If the `handed out` line is deleted, or lost when the outline is cut short, the next run replaces those lessons, their key and their record, and exits with 0.
- **Should a phrase with a comma be teachable?** With "yes", "please" and "yes, please" listed, `words: yes, please` teaches the two words, with no warning. Quotes and brackets around it are mistakes.
- **Should a tag be able to name an entry with a plus?** With "denken an + Akk." listed, `[dachte an=denken an + Akk.]` is left out, with a warning that "denken an" isn't listed.
- **Should a form that's inside its hint be a gap?** This is the open question in NOTES.md. With hints on, `Ich [heiße=heißen] Anna.` gives `____ heiße Anna.`, so the ending isn't drilled.
- **Is it all right that forgotten grammar gets no warning?** `Anna [ging=gehen].` with an empty grammar cell is set before the past tense is taught.

Three limits that you've already settled are as described: `We give it up.` is read as separate words, a second reading of "Sie kommen." is a repeat, and `[Leute=die Person]` becomes "leute".
