#!/usr/bin/env python3
"""Runs the built program, $PROGRAM, on a course that's larger than any real one.

It has 100 lessons, 6 groups, 2,700 set phrases and 30,000 sentences, and is checked in three ways:
1. A first build has the right warnings, and keeps the rules on teaching, gaps and reviews.
2. With 90 lessons handed out and the bank changed, those lessons stay as they were.
3. With half of the bank's words tagged, hints change no lesson's sentences, and each hint is right.
"""
import csv
import os
import random
import re
import subprocess
from pathlib import Path
from typing import NamedTuple

LESSONS, GROUPS, SENTENCES, WORDS_PER_LESSON, HANDED_OUT = 100, 6, 30_000, 30, 90


class Sentence(NamedTuple):
    words: list  # as they're typed, with any tags
    translation: str  # which is different for each sentence
    grammar: str


class Course(NamedTuple):
    words: list  # in the order that they're taught
    phrases: set
    bank: list

    def new_words(self, lesson):
        """The first few are each for one group, and the rest are for all."""
        return self.words[lesson * WORDS_PER_LESSON:][:WORDS_PER_LESSON]

    def taught_in(self, lesson, group):
        new = self.new_words(lesson)
        return {f"point {lesson}", new[group], *new[GROUPS:]}

    def has_phrase(self, sentence):
        pairs = zip(sentence.words, sentence.words[1:])
        return any(f"{first} {second}" in self.phrases for first, second in pairs)


class Lesson(NamedTuple):
    """A lesson's HTML."""
    page: str
    key: str


class Build(NamedTuple):
    summary: str
    warnings: str
    requests: list  # the rows of requests.csv
    books: list  # each group's lessons


# Making up a course

def make_up_course(rng):
    unique = set()
    while len(unique) < LESSONS * WORDS_PER_LESSON:
        unique.add("".join(rng.choices("abcdefghiklmnoprstuäöü", k=rng.randint(3, 9))))
    words = sorted(unique)
    rng.shuffle(words)

    # Many set phrases start alike, as nouns do if they're listed with their articles.
    phrases = {f"{words[9]} {word}" for word in words[300:]}
    bank = [make_up_sentence(rng, words, number) for number in range(SENTENCES)]
    return Course(words, phrases, bank)


def make_up_sentence(rng, words, number):
    lesson = rng.randrange(LESSONS)
    known = (lesson + 1) * WORDS_PER_LESSON
    # As in a real language, the first words are by far the commonest.
    chosen = [words[int(known ** rng.random()) - 1] for _ in range(7)]
    chosen.append(words[known - 1 - rng.randrange(WORDS_PER_LESSON)])
    return Sentence(chosen, f"This is sentence {number}.", f"point {lesson}")


def with_tags(rng, sentence):
    """Some forms have an ending. Others are inside their dictionary form, so can't be gaps."""
    return sentence._replace(words=[
        rng.choice([word, word, f"[{word}z={word}]", f"[{word[:-1]}={word}]"])
        for word in sentence.words
    ])


# Running the program

def write_course(course, setting):
    groups = ", ".join(f"g{group}" for group in range(GROUPS))
    outline = ["title: Large", f"groups: {groups}", setting]
    for lesson in range(LESSONS):
        new = course.new_words(lesson)
        outline += ["lesson: L", f"grammar: point {lesson}", "words: " + ", ".join(new[GROUPS:])]
        outline += [f"words for g{group}: {new[group]}" for group in range(GROUPS)]
    entries = [f"{entry},a meaning" for entry in course.words + sorted(course.phrases)]
    rows = [f"{' '.join(it.words)}.,{it.translation},{it.grammar}" for it in course.bank]

    os.makedirs("course", exist_ok=True)
    write_lines("course/outline.txt", outline)
    write_lines("course/words.csv", ["word,meaning", *entries])
    write_lines("course/sentences.csv", ["sentence,translation,grammar", *rows])


def write_lines(path, lines):
    Path(path).write_text("\n".join(lines) + "\n", encoding="utf-8")


def build(course, setting=""):
    """Builds the course into out/, with one more line in its outline, and reads the result."""
    write_course(course, setting)
    command = [os.environ["PROGRAM"], "course", "out"]
    run = subprocess.run(command, capture_output=True, check=True, encoding="utf-8", timeout=300)
    with open("out/requests.csv", encoding="utf-8-sig") as sheet:
        requests = list(csv.DictReader(sheet))
    return Build(run.stdout, run.stderr, requests, [read_book(group) for group in range(GROUPS)])


def read_book(group):
    workbook = Path(f"out/g{group}-workbook.html").read_text(encoding="utf-8")
    key = Path(f"out/g{group}-key.html").read_text(encoding="utf-8")
    lessons = [Lesson(*pair) for pair in side_by_side(workbook, key, "<h2>")]
    assert len(lessons) == LESSONS
    return lessons


# Reading the pages

def side_by_side(page, key, start):
    return zip(page.split(start)[1:], key.split(start)[1:], strict=True)


def exercises_in(lesson):
    """Returns each exercise with its answers."""
    pairs = side_by_side(lesson.page, lesson.key, "<section class='exercise'>")
    return [(page.split("</section>")[0], key.split("</section>")[0]) for page, key in pairs]


def visible(html):
    return re.sub("<[^>]*>", " ", html).lower()


def translations_in(html):
    return re.findall(r"This is sentence \d+\.", html)


# 1. A first build

def check_first_build(course, built):
    unclear = [str(at + 2) for at, it in enumerate(course.bank) if course.has_phrase(it)]
    left_out = re.findall(r"sentences.csv:(\d+): left out: .* needs brackets", built.warnings)
    assert left_out == unclear
    assert len(built.warnings.splitlines()) == len(unclear) > 100

    grammar_of = {sentence.translation: sentence.grammar for sentence in course.bank}
    for group, book in enumerate(built.books):
        requests = [row for row in built.requests if row["group"] == f"g{group}"]
        check_summary(built.summary.splitlines()[group], group, book, requests)
        known = set()
        for at, lesson in enumerate(book):
            known |= course.taught_in(at, group)
            ages = [age for age in (1, 3, 7, 15, 31, 63) if age <= at]
            due = {topic for age in ages for topic in course.taught_in(at - age, group)}
            requested = {row["topic"] for row in requests
                         if row["lesson"] == str(at + 1) and row["needed for"] == "review"}
            check_reviews(lesson, due, requested, check_questions(lesson, known, grammar_of))


def check_summary(line, group, book, requests):
    key = "".join(lesson.key for lesson in book)
    questions, due, missing = map(key.count, ("<li lang=", "<li><bdi>", "<b>missing</b>"))
    assert questions > 5_000
    assert missing == sum(row["needed for"] == "review" for row in requests)
    reviews = f"{due - missing:,} of {due:,} reviews"
    assert line == f"g{group}: {questions:,} questions, {reviews}, {len(requests):,} requests", line


def check_questions(lesson, known, grammar_of):
    """Checks the rules on teaching and gaps, and returns each question's topics by its place."""
    topics_at = {}
    for exercise, key in exercises_in(lesson):
        number = re.match(r"<h3>(\S+)", exercise)[1]
        shown = visible(exercise)
        questions = re.findall("<li>(.*)</li>", exercise)
        answers = re.findall("<li lang=[^>]*>(.*)\\.</li>", key)
        for at, (question, answer) in enumerate(zip(questions, answers, strict=True)):
            used = set(re.sub("</?b>", "", answer).split())
            assert used - known == set(re.findall(">([^<>]*)</b> = ", question)), question
            assert not any(gap in shown for gap in re.findall("<b>(.*)</b>", answer)), answer
            point = grammar_of[translations_in(question)[0]]
            assert point in known, question
            topics_at[f"{number} no. {at + 1}"] = used | {point}
    return topics_at


def check_reviews(lesson, due, requested, topics_at):
    places = dict(re.findall("<li><bdi>(.*)</bdi>: (.*)</li>", lesson.key))
    assert set(places) == due
    missing = {topic for topic, place in places.items() if place == "<b>missing</b>"}
    assert missing == requested
    assert all(topic in topics_at[places[topic]] for topic in due - missing)


# 2. Kept lessons

def check_kept_lessons(course, first):
    """`first` is the build that's in out/. The bank is turned around, and loses a sentence."""
    kept = [book[:HANDED_OUT] for book in first.books]
    lost = translations_in(kept[0][0].page)[0]
    bank = [sentence for sentence in reversed(course.bank) if sentence.translation != lost]
    built = build(course._replace(bank=bank), f"handed out: {HANDED_OUT}")

    assert [book[:HANDED_OUT] for book in built.books] == kept
    assert built.summary.count(f", {HANDED_OUT} lessons kept\n") == GROUPS
    times_kept = sum(lost in lesson.page for book in kept for lesson in book)
    assert built.warnings.count(lost) == times_kept

    lacked = {(row["group"], row["topic"]) for row in first.requests
              if int(row["lesson"]) <= HANDED_OUT}
    catching_up = [row for row in built.requests if row["needed for"] == "catch-up"]
    assert all(int(row["lesson"]) > HANDED_OUT for row in built.requests)
    assert {row["lesson"] for row in catching_up} == {str(HANDED_OUT + 1)}
    assert {(row["group"], row["topic"]) for row in catching_up} <= lacked


# 3. Hints

def check_hints(course):
    plain, hinted = build(course, "gap hints: no"), build(course, "gap hints: yes")
    assert (plain.summary, plain.requests) == (hinted.summary, hinted.requests)
    assert sentences_by_lesson(plain) == sentences_by_lesson(hinted)

    typed = {sentence.translation: sentence.words for sentence in course.bank}
    exercises = [pair for book in hinted.books for lesson in book for pair in exercises_in(lesson)]
    hints = sum(check_gaps(exercise, key, typed) for exercise, key in exercises)
    assert hints > 1_000


def sentences_by_lesson(built):
    return [set(translations_in(lesson.page)) for book in built.books for lesson in book]


def check_gaps(exercise, key, typed):
    """Checks that each gap's hint is its tag and gives nothing away, and counts the hints."""
    shown = visible(exercise)
    gap = r">([^<>]*)<span class='gap'></span>(?: \((\w+)\))?.*?(This is [^<]*)"
    gaps = re.findall(gap, exercise)
    answers = re.findall("<b>(.*)</b>", key)
    for (before, hint, translation), answer in zip(gaps, answers, strict=True):
        word = typed[translation][before.count(" ")]
        assert word == (f"[{answer}={hint}]" if hint else answer), word
        assert answer not in shown, answer
    return sum(bool(hint) for _, hint, _ in gaps)


def main():
    rng = random.Random(1)
    course = make_up_course(rng)
    first = build(course)
    check_first_build(course, first)
    check_kept_lessons(course, first)
    check_hints(course._replace(bank=[with_tags(rng, sentence) for sentence in course.bank]))


if __name__ == "__main__":
    main()
