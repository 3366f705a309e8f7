#!/usr/bin/env python3
"""Reads a book as long as War and Peace through the built program, and checks every PDF."""
import os
import random
import re
import subprocess
import textwrap

os.environ["HOME"] = os.getcwd()
os.environ.pop("XDG_STATE_HOME", None)
rng = random.Random(1)
VOCABULARY = ["".join(rng.choices("aeioubdlmnrsté", k=rng.randint(2, 8))) for _ in range(20000)]


def reading(*arguments):
    return subprocess.run([os.environ["PROGRAM"], *arguments], check=True, capture_output=True)


def sentence():
    """Only its last word is "finally.", whatever other stops it has."""
    words = rng.choices(VOCABULARY, k=rng.randint(3, 30))
    aside = rng.choice(["", "", "Mr. Grey", "J. Brown", '"Stop!" Ann', "(no. Two)"])
    words.insert(rng.randrange(len(words)), aside)
    return " ".join(["Then", *words, "finally."])


def write_book(paragraphs, columns, page_break):
    """Writes old pages of 40 lines, with a title and a number at the top of each."""
    lines = [line for paragraph in paragraphs for line in textwrap.wrap(paragraph, columns) + [""]]
    with open("book.txt", "w", encoding="utf-8") as file:
        for page, at in enumerate(range(0, len(lines), 40), 1):
            header = f"THE LONG WALK      {page}" if page % 2 else f"{page}      A. N. AUTHOR"
            file.write(f"\n{header}\n\n" + "\n".join(lines[at:at + 40]) + "\n" + page_break)


def unescape(match):
    return bytes([int(match[1], 8)]) if len(match[1]) == 3 else match[1]


def printed_pages():
    """Returns each page's lines, after checking the PDF's index and the lengths of its streams."""
    with open("large-print.pdf", "rb") as file:
        pdf = file.read()

    index = pdf[int(re.search(rb"startxref\n(\d+)\n%%EOF\n$", pdf)[1]):]
    assert index.startswith(b"xref\n")
    for number, offset in enumerate(re.findall(rb"(\d{10}) 00000 n \n", index), 1):
        assert pdf.startswith(b"%d 0 obj" % number, int(offset))

    pages = []
    for length, stream in re.findall(rb"/Length (\d+) >>\nstream\n(.*?)\nendstream", pdf, re.S):
        assert int(length) == len(stream)
        shown = re.findall(rb"Tm \((.*)\) Tj", stream)
        pages.append([re.sub(rb"\\([0-7]{3}|.)", unescape, line).decode("cp1252") for line in shown])

    assert b"/Count %d " % len(pages) in pdf
    return pages


def read_portion(size, width, most_pages):
    reading("size", str(size))
    reading("width", str(width))
    reading("pages", str(most_pages))
    reading()
    pages = printed_pages()
    assert len(pages) <= most_pages
    assert all(len(line) <= width for page in pages for line in page)
    text = " ".join(line for page in pages for line in page[:-1])
    return text.split("[New reading]")[-1].split()


paragraphs = [" ".join(sentence() for _ in range(rng.randint(1, 7))) for _ in range(7500)]
expected = " ".join(paragraphs).split()
assert len(expected) > 560_000
write_book(paragraphs, 70, "\f")
reading("open", "book.txt")

seen = []
for settings in [(24, 40, 4), (48, 20, 9), (12, 70, 300), (18, 30, 2), (14, 60, 1000)]:
    seen += read_portion(*settings)
    assert seen[-1] == "finally."
    # Each new edition has other pages and another preface.
    write_book([sentence()] + paragraphs, rng.randint(50, 80), rng.choice(["", "\f"]))

reading("back", *expected[len(seen) - 500:len(seen) - 494])
reading("undo")
seen += read_portion(12, 200, 1000)
assert seen == expected + "[End of the book]".split()
