# Reviews

## What's still open
- Bugs 1, 2, 6, 7 and 9 are fixed, and so is the `.5` of bug 3.
- Bugs 5, 8 and 11 are open, and so is the rest of bug 3: `-½`, `‰`, `％` and `٪`.
- Bug 4's sentence now has the tiles `Anna`, `nein`, `nein`. Its kind is open: an order that differs only in capitals still passes.
- Bug 10's sentences are still left out, by the owner's rule on where a sentence starts. The warning now asks for a tag. The `Mr. Green` of bug 6 is that rule's limit, which README.md gives.
- The owner has answered all the questions below: the behavior stays as it's described there.

## 2027-01-08, at 5c1e00d
Five bugs, each seen in the built program. None loses data or changes a kept lesson.

### What was tried
- Text: direct speech, two sentences in a row, apostrophes, figures and their signs, contractions, answers in other cases and accents, odd names of groups, and each setting's edges. 1,500 courses of random odd text, with hints on, gave no crash.
- CSV: stray quotes, short rows, cells of several lines, repeated columns, and the same bank twice.
- Kept lessons: each saved file cut short, emptied, removed, linked or replaced by another group's, an emptied bank, and hints turned on. Each run kept the lessons, or refused and changed nothing. They also survived 400 rounds of two runs at once, killed at random.
- Output through a link, into the course's folder, and into a folder inside it.
- Size: the 30,000-sentence course took 1 to 6 seconds, with hints, with 99 lessons kept, with 999 sentences per topic, or as one lesson.

The pages were read as HTML, and not seen in a browser.

### Bugs, worst first
Each outline starts with `title: T`, `groups: g` and `names: Anna, Paul`. words.csv has every word that's taught or used in a tag. No sentence has grammar. Every run exits with 0, and has no warning.

**1. An untaught word is set if it starts direct speech, or a sentence after a listed phrase.**

    lesson: A
    words: Morgen, sagen, kommen, Wie bitte?
    lesson: B
    words: morgen

- Input: "Morgen" means morning, and "morgen" tomorrow. The bank has `Anna [sagt=sagen]: „Morgen [kommt=kommen] Paul.“`, or else `[Wie bitte?] Morgen [kommt=kommen] Paul.`
- Right: it's left out with the warning `"Morgen" needs a tag`, as `Morgen [kommt=kommen] Paul.` is. NOTES.md says that a sentence's first word needs a tag if it's listed both ways, and SPEC.md that no word is used before it's taught or explained.
- Seen: lesson 1 sets either one with no explanation. The first becomes `Anna sagt: „____ kommt Paul.“`, whose answer is the untaught "tomorrow". Lesson 2's key counts it as the review of "morning", and requests.csv asks for both sentences on "morgen".
- The same happens after `Anna:`, after `…` and after a listed `Danke!`. With the name Will and an untaught "will", `Anna [asks=ask], "Will Paul come?"` is set too.

**2. A set phrase is read as separate words if its apostrophe is curly in one file and straight in the other.**
- Input: lesson 1 teaches `what, be, up`, and lesson 2 `what's up`. The bank has `[What’s=what+be] up, Anna?`, with ’ as a word processor types it.
- Right: it's left out with `"what's up" needs brackets`, as it is when both apostrophes are straight. The apostrophe's shape doesn't make it another phrase, and rule 7 of NOTES.md says that a phrase is never read as separate words.
- Seen: lesson 1 sets `____ up, Anna?`, with the phrase neither taught nor explained, and lesson 2 asks for both sentences on it.
- The same happens with the apostrophes the other way round, and with `[s’=si]il vous [plaît=plaire]` for the listed `s'il vous plaît`.

**3. A figure becomes another figure among the words to put in order.**
- Input: a lesson teaches `add, mm`. The bank has `Add .5 mm.`, translated as `Addiere .5 mm.`, or the same with `-½`.
- Right: the tile is `.5`, or `-½`. README.md says that a figure needs no tag, and rule 8 that it has the sign that it has in the key.
- Seen: the tiles are `5`, `add`, `mm`, or `½`, `add`, `mm`, which can't make the key's `Add .5 mm.` or `Add -½ mm.` Yet `-.5` and `-1½` stay whole.
- `0,5 ‰`, the Chinese `50％` and the Arabic `٥٠٪` lose their signs too, though `50 %` keeps its own.

**4. Words to put in order can be in order already, but for a capital.** This is rare.
- Input: 17 lessons, of which only the last teaches a word, `nein`. The bank has `Anna: „[Nein=nein], nein!“`, translated as `Anna: "No, no!"`
- Right: another order, or a translation, by rule 6.
- Seen: the tiles are `Anna`, `nein`, `Nein`.

**5. With hints on, an untagged word is the gap in place of a contraction that's partly explained.** This is slight, and it may be the rule's wording that should change.
- Input: `gap hints: yes`, and a lesson that teaches `zu, Rhein`, but not "der". The bank has `[Zum=zu+der] Rhein!`, translated as `To the Rhine!`
- Right: `____ (zu + der) Rhein!` NOTES.md says that an untagged word is only the gap if each tagged one would give an answer away. Here "zu" is new, and nothing would print "zum".
- Seen: `Zum ____!`, with "der = the" below it.

### For the owner to decide
Each was tried. Most are deliberate, but could hurt.

- **Should a handed-out lesson be lost without a warning?** If the `handed out` line is deleted, or lost when the outline is cut short, the next run replaces those lessons, their key and their record, and exits with 0.
- **Should a phrase with a comma be teachable?** With "yes", "please" and "yes, please" listed, `words: yes, please` teaches the two words, with no warning. Quotes and brackets around it are mistakes.
- **Should a tag be able to name an entry with a plus?** With "denken an + Akk." listed, `[dachte an=denken an + Akk.]` is left out, with a warning that "denken an" isn't listed.
- **Should a form that's inside its hint be a gap?** This is the open question in NOTES.md. With hints on, `Ich [heiße=heißen] Anna.` gives `____ heiße Anna.`, so the ending isn't drilled.
- **Is it all right that forgotten grammar gets no warning?** `Anna [ging=gehen].` with an empty grammar cell is set before the past tense is taught.

Three limits that you've already settled are as described: `We give it up.` is read as separate words, a second reading of "Sie kommen." is a repeat, and `[Leute=die Person]` becomes "leute".

## 2027-01-09, at b8ff919
Six more bugs, each seen in the built program. None loses data or changes a kept lesson. The code is the same as in the review above, so its bugs are still open, and the numbers go on from there.

### What was tried
- Week after week: 400 courses of 14 runs each, with groups dropped and brought back, lessons added and removed, and the numbers handed out raised and lowered. A separate model checked the kept lessons, the explanations and every request, including the catching up. All agreed, and no refused run changed a file.
- The same course with CRLF, a byte-order mark, decomposed accents and words.csv reversed. It gave the same files.
- Text: where a sentence only seems to end, other scripts' stops, spaces in brackets, names of two words, amounts and ranges. No gap was given away by another spelling in Turkish, Greek, Cyrillic, Arabic, Persian or Japanese.
- Files: their permissions, odd paths, other encodings, and odd headers.
- Size, built afresh and with most lessons kept: 300,000 sentences, 40 groups, or 1,000 lessons took at most 11 seconds and 1.3 GB. The slowest was a first lesson of 8,000 words, with 100,000 sentences and three groups, at 45 seconds.

The pages still haven't been seen in a browser, since there was none to use.

### Bugs, worst first
Outlines start as above, and words.csv has just the words that are taught. Every run exits with 0, and has no warning unless one is given.

**6. An unlisted word passes for a taught one after dots that don't end the sentence.**
- Input: lesson 1 teaches `essen` (to eat), and lesson 2 `wir, brauchen`. The bank has `Wir brauchen ... Essen.`, where "Essen" is food.
- Right: it's left out with `"Essen" isn't in the word list or among the names`, as it is with `…` or with no dots. README.md says so of any unlisted word, and only a sentence's first word may match without its capital.
- Seen: lesson 2 sets `Wir ____ ... Essen.` with no explanation, and its key counts that as the review of "essen".
- The same happens after an abbreviation that's listed without its dot. With `Mr, green, be, here` taught, `Mr. Green [is=be] here.`, translated as `Er ist hier.`, becomes `Mr. ____ is here.`, so a surname is asked for as the color.

**7. A rebuild makes a private key readable by everyone.**
- Input: with a umask of 022, build example/. Run `chmod 600` on buyers-key.html, buyers-lessons.dat and buyers-workbook.html, as a tutor might in a folder that learners can open. Build it again.
- Right: all three stay at 600. The key and the record hold the answers, and the tutor has chosen who may see them.
- Seen: only the workbook stays at 600. The key and the record are back at 644. With `handed out: 1` the key stays private, but the record doesn't.
- If the key is a link to a file in a private folder, and nothing is handed out, the link is replaced by a key that anyone can read.

**8. An amount loses its minus sign among the words to put in order, if a space follows its currency sign.**
- Input: a lesson teaches `add`. The bank has `Add -€ 5.`, translated as `Addiere -€ 5.`
- Right: a tile has the minus, as with `-€5`. That's rule 8, and NOTES.md says that a minus sign is kept before a currency sign.
- Seen: the tiles are `€`, `add`, `5`, and the key has `Add -€ 5.` The same happens with `-$ 5` and `-[€]5`.

**9. A space just inside a bracket is dropped, which joins two words.**
- Input: a lesson teaches `guten Tag`. The bank has `[Guten Tag ]Anna!`, as when the selected words include their last space.
- Right: `Guten Tag Anna!`, or else it's left out with a warning. The tutor typed a space between the words, and by rule 6 the key has the right answer.
- Seen: the workbook has `____Anna!`, and the key `Guten TagAnna!` With `gehen` taught, `Anna[ ging=gehen].` gives `Annaging.`

**10. A good sentence is left out if it follows a Greek question mark or an Armenian full stop.**
- Input: a lesson teaches `πού, εδώ`. The bank has `Πού; Εδώ.`, which is "Where? Here."
- Right: it's used, as `Πού? Εδώ.` is. NOTES.md says that a sentence's first word may match either way.
- Seen: it's left out with `"Εδώ" isn't in the word list or among the names`, and the tutor is asked for sentences on both words. The same happens to `Բարև։ Այո։`, with `բարև, այո` taught. This is near bug 1, but here a sentence is lost.

**11. A range of amounts is cut in the wrong place among the words to put in order.** This is slight.
- Input: a lesson teaches `add`. The bank has `Add [10%]-[12%].`, or else `Add 10 %–12 %.`
- Right: the tile is `12%`, or `12`. NOTES.md says that a dash that joins two figures is no sign.
- Seen: the tiles are `10%`, `add`, `-12%`, or else `add`, `%`, `10`, `%–12`.

### For the owner to decide
Each was tried, and none gets a warning.

- **Should a name of two words need brackets?** With `names: Hotel Sonne`, and both words in words.csv, `Wo [ist=sein] [das=der] Hotel Sonne?` is read as two untaught words, so it's never set. `[Hotel Sonne]` works, but README.md doesn't say so.
- **Should there be a warning if a kept lesson's word gets another meaning?** If lesson 1 was handed out with "Bank = bench", and words.csv then says "bank", lesson 2 uses the new sense with no explanation.
- **Should a word that ends in a hyphen need a tag?** In `Bitte ein- und ausschalten.`, "ein-" stands for the untaught "einschalten", but passes for the article "ein", and counts as its review.
- **Should one exercise ask for the same translation twice?** With `Du [kommst=kommen].`, `Sie kommen.` and `Ihr [kommt=kommen].` all translated as "You are coming.", that line is set twice running, and the key has two different answers.
- **Should a grammar point be able to have commas?** `grammar: articles (der, die, das)` teaches three points, and the workbook lists `articles (der`, `die` and `das)`.
- **Should `10 000` be one figure?** It becomes the tiles `10` and `000`, even with a no-break space.
- **Should a hyphen that joins a word to a figure be a minus sign?** Hebrew writes "at 8" as `[ב]-8`, whose tile is `-8`. That's as README.md says.
