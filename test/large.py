#!/usr/bin/env python3
"""Builds a course that's larger than any real one: 100 lessons, 6 groups and 30,000 sentences."""
import csv
import os
import random
import subprocess

LESSONS, GROUPS, SENTENCES, WORDS_PER_LESSON = 100, 6, 30_000, 30
rng = random.Random(1)
words = set()
while len(words) < LESSONS * WORDS_PER_LESSON:
    words.add("".join(rng.choices("abcdefghiklmnoprstuäöü", k=rng.randint(3, 9))))
words = sorted(words)
rng.shuffle(words)

os.mkdir("course")
with open("course/outline.txt", "w", encoding="utf-8") as outline:
    print("title: Large\ngroups:", ", ".join(f"g{g}" for g in range(GROUPS)), file=outline)
    for lesson in range(LESSONS):
        new = words[lesson * WORDS_PER_LESSON:][:WORDS_PER_LESSON]
        print(f"lesson: L\ngrammar: point {lesson}\nwords:", ", ".join(new[GROUPS:]), file=outline)
        for g in range(GROUPS):
            print(f"words for g{g}: {new[g]}", file=outline)

with open("course/words.csv", "w", encoding="utf-8") as listing:
    print("word,meaning", *(f"{word},a meaning" for word in words), sep="\n", file=listing)

with open("course/sentences.csv", "w", encoding="utf-8") as bank:
    print("sentence,translation,grammar", file=bank)
    for number in range(SENTENCES):
        lesson = rng.randrange(LESSONS)
        known = (lesson + 1) * WORDS_PER_LESSON
        # As in a real language, the first words are by far the commonest.
        chosen = [words[int(known ** rng.random()) - 1] for _ in range(7)]
        chosen.append(words[known - 1 - rng.randrange(WORDS_PER_LESSON)])
        print(f"{' '.join(chosen)}.,This is sentence {number}.,point {lesson}", file=bank)

subprocess.run([os.environ["PROGRAM"], "course", "out"], check=True, timeout=300)

for g in range(GROUPS):
    with open(f"out/g{g}-key.html", encoding="utf-8") as page:
        key = page.read()
    assert key.count("<h2>") == LESSONS
    assert key.count("<li lang=") > 5_000
    with open("out/requests.csv", encoding="utf-8-sig") as sheet:
        rows = [row for row in csv.DictReader(sheet) if row["group"] == f"g{g}"]
    assert key.count("<b>missing</b>") == sum(row["needed for"] == "review" for row in rows)
