#!/usr/bin/env python3
"""Builds a course that's larger than any real one: 100 lessons, 6 groups and 30,000 sentences."""
import csv
import os
import random
import re
import subprocess

LESSONS, GROUPS, SENTENCES, WORDS_PER_LESSON = 100, 6, 30_000, 30
rng = random.Random(1)
words = set()
while len(words) < LESSONS * WORDS_PER_LESSON:
    words.add("".join(rng.choices("abcdefghiklmnoprstuäöü", k=rng.randint(3, 9))))
words = sorted(words)
rng.shuffle(words)

os.mkdir("course")
with open("course/outline.txt", "w", encoding="utf-8") as outline:
    print("title: Large\ngroups:", ", ".join(f"g{g}" for g in range(GROUPS)), file=outline)
    for lesson in range(LESSONS):
        new = words[lesson * WORDS_PER_LESSON:][:WORDS_PER_LESSON]
        print(f"lesson: L\ngrammar: point {lesson}\nwords:", ", ".join(new[GROUPS:]), file=outline)
        for g in range(GROUPS):
            print(f"words for g{g}: {new[g]}", file=outline)

# Many set phrases start alike, as nouns do if they're listed with their articles.
phrases = {f"{words[9]} {word}" for word in words[300:]}
with open("course/words.csv", "w", encoding="utf-8") as listing:
    entries = words + sorted(phrases)
    print("word,meaning", *(f"{entry},a meaning" for entry in entries), sep="\n", file=listing)

grammar_of, unclear_lines = [], []
with open("course/sentences.csv", "w", encoding="utf-8") as bank:
    print("sentence,translation,grammar", file=bank)
    for number in range(SENTENCES):
        lesson = rng.randrange(LESSONS)
        known = (lesson + 1) * WORDS_PER_LESSON
        # As in a real language, the first words are by far the commonest.
        chosen = [words[int(known ** rng.random()) - 1] for _ in range(7)]
        chosen.append(words[known - 1 - rng.randrange(WORDS_PER_LESSON)])
        if any(f"{first} {second}" in phrases for first, second in zip(chosen, chosen[1:])):
            unclear_lines.append(str(number + 2))
        grammar_of.append(f"point {lesson}")
        print(f"{' '.join(chosen)}.,This is sentence {number}.,point {lesson}", file=bank)

command = [os.environ["PROGRAM"], "course", "out"]
run = subprocess.run(command, capture_output=True, check=True, encoding="utf-8", timeout=300)
summary = run.stdout
assert re.findall(r"sentences.csv:(\d+): left out: .* needs brackets", run.stderr) == unclear_lines
assert len(run.stderr.splitlines()) == len(unclear_lines) > 100


def taught_in(lesson, g):
    new = words[lesson * WORDS_PER_LESSON:][:WORDS_PER_LESSON]
    return {f"point {lesson}", new[g], *new[GROUPS:]}


def side_by_side(page, key, start):
    return zip(page.split(start)[1:], key.split(start)[1:], strict=True)


def check_lesson(page, key, lesson, g, known):
    """Checks the rules on teaching, gaps and reviews, and returns the reviews that are missing."""
    sentences = {}
    for exercise, answers in side_by_side(page, key, "<section class='exercise'>"):
        number = re.match(r"<h3>(\S+)", exercise)[1]
        shown = re.sub("<[^>]*>", " ", exercise.split("</section>")[0]).lower()
        questions = re.findall("<li>(.*)</li>", exercise)
        answers = re.findall("<li lang=[^>]*>(.*)\\.</li>", answers)
        for at, (question, answer) in enumerate(zip(questions, answers, strict=True)):
            used = set(re.sub("</?b>", "", answer).split())
            assert used - known == set(re.findall(">([^<>]*)</b> = ", question)), question
            assert not any(gap in shown for gap in re.findall("<b>(.*)</b>", answer)), answer
            point = grammar_of[int(re.search(r"This is sentence (\d+)", question)[1])]
            assert point in known, question
            sentences[f"{number} no. {at + 1}"] = used | {point}

    reviews = dict(re.findall("<li><bdi>(.*)</bdi>: (.*)</li>", key))
    ages = [age for age in (1, 3, 7, 15, 31, 63) if age <= lesson]
    assert set(reviews) == {topic for age in ages for topic in taught_in(lesson - age, g)}
    missing = {topic for topic, place in reviews.items() if place == "<b>missing</b>"}
    assert all(topic in sentences[reviews[topic]] for topic in set(reviews) - missing)
    return missing


for g in range(GROUPS):
    with open(f"out/g{g}-workbook.html", encoding="utf-8") as page:
        workbook = page.read()
    with open(f"out/g{g}-key.html", encoding="utf-8") as page:
        key = page.read()
    assert key.count("<h2>") == LESSONS
    assert key.count("<li lang=") > 5_000
    with open("out/requests.csv", encoding="utf-8-sig") as sheet:
        rows = [row for row in csv.DictReader(sheet) if row["group"] == f"g{g}"]
    assert key.count("<b>missing</b>") == sum(row["needed for"] == "review" for row in rows)
    questions, due = key.count("<li lang="), key.count("<li><bdi>")
    included = due - key.count("<b>missing</b>")
    assert summary.splitlines()[g] == (
        f"g{g}: {questions:,} questions, {included:,} of {due:,} reviews, {len(rows):,} requests"
    ), summary

    known = set()
    for lesson, (page, answers) in enumerate(side_by_side(workbook, key, "<h2>")):
        known |= taught_in(lesson, g)
        listed = [row for row in rows if row["lesson"] == str(lesson + 1)]
        requested = {row["topic"] for row in listed if row["needed for"] == "review"}
        assert check_lesson(page, answers, lesson, g, known) == requested


def first_lessons(count):
    pages = []
    for name in (f"out/g{g}-{kind}.html" for g in range(GROUPS) for kind in ("workbook", "key")):
        with open(name, encoding="utf-8") as page:
            pages.append(page.read().split("<h2>")[1:count + 1])
    return pages


# Most of the lessons are handed out, and then the bank is turned around and loses a sentence.
HANDED_OUT = 90
kept = first_lessons(HANDED_OUT)
with open("out/requests.csv", encoding="utf-8-sig") as sheet:
    lacked = {(row["group"], row["topic"]) for row in csv.DictReader(sheet)
              if int(row["lesson"]) <= HANDED_OUT}
lost = re.search(r"This is sentence \d+\.", kept[0][0])[0]
with open("course/outline.txt", "a", encoding="utf-8") as outline:
    print("handed out:", HANDED_OUT, file=outline)
with open("course/sentences.csv", "r+", encoding="utf-8") as bank:
    header, *lines = bank.readlines()
    bank.seek(0)
    bank.writelines([header, *(line for line in reversed(lines) if lost not in line)])
    bank.truncate()

run = subprocess.run(command, capture_output=True, check=True, encoding="utf-8", timeout=300)
assert first_lessons(HANDED_OUT) == kept
assert run.stdout.count(f", {HANDED_OUT} lessons kept\n") == GROUPS
assert run.stderr.count(lost) == sum(lost in lesson for book in kept[::2] for lesson in book)
with open("out/requests.csv", encoding="utf-8-sig") as sheet:
    rows = list(csv.DictReader(sheet))
catching_up = [row for row in rows if row["needed for"] == "catch-up"]
assert all(int(row["lesson"]) > HANDED_OUT for row in rows)
assert {row["lesson"] for row in catching_up} == {str(HANDED_OUT + 1)}
assert {(row["group"], row["topic"]) for row in catching_up} <= lacked


def build_afresh(setting):
    """Returns the summary, the requests and each lesson's sentences."""
    with open("course/outline.txt", "w", encoding="utf-8") as outline:
        outline.write(settings.replace(f"handed out: {HANDED_OUT}", setting))
    run = subprocess.run(command, capture_output=True, check=True, encoding="utf-8", timeout=300)
    with open("out/requests.csv", encoding="utf-8-sig") as sheet:
        requests = sheet.read()
    lessons = [lesson for book in first_lessons(LESSONS)[::2] for lesson in book]
    return run.stdout, requests, [set(re.findall(r"This is sentence \d+", it)) for it in lessons]


def inflect(word):
    """Some forms have an ending. Others are inside their dictionary form, so can't be gaps."""
    return rng.choice([word, word, f"[{word}z={word}]", f"[{word[:-1]}={word}]"])


# Half of the bank's words are tagged, and the course is built without hints and with them.
with open("course/outline.txt", encoding="utf-8") as outline:
    settings = outline.read()
tagged = {}
with open("course/sentences.csv", "w", encoding="utf-8") as bank:
    bank.write(header)
    for line in lines:
        sentence, translation, point = line.split(",")
        tagged[translation] = [inflect(word) for word in sentence[:-1].split()]
        bank.write(f"{' '.join(tagged[translation])}.,{translation},{point}")

assert build_afresh("gap hints: no") == build_afresh("gap hints: yes")
GAP = r">([^<>]*)<span class='gap'></span>(?: \((\w+)\))?.*?(This is [^<]*)"
hints = 0
books = first_lessons(LESSONS)
for workbook, key in zip(books[::2], books[1::2]):
    exercises = side_by_side("".join(workbook), "".join(key), "<section class='exercise'>")
    for exercise, answers in exercises:
        shown = re.sub("<[^>]*>", " ", exercise.split("</section>")[0]).lower()
        gaps = re.findall(GAP, exercise)
        hidden = re.findall("<b>(.*)</b>", answers.split("</section>")[0])
        for (before, hint, translation), answer in zip(gaps, hidden, strict=True):
            word = tagged[translation][before.count(" ")]
            assert word == (f"[{answer}={hint}]" if hint else answer), word
            assert answer not in shown, answer
            hints += bool(hint)
assert hints > 1_000
