#!/usr/bin/env python3
"""Plants typing errors in a list of 30 languages and 1,000 groups, and checks that they're found."""
import os
import random
import re
import subprocess

CLASSES = {
    "labial": "pbfv", "dental": "tdθð", "velar": "kgxh", "sibilant": "szʃ",
    "nasal": "mn", "liquid": "lr", "front": "ie", "back": "aou",
}
CLASS_OF = {sound: members for members in CLASSES.values() for sound in members}
VOWELS = CLASSES["front"] + CLASSES["back"]
CONSONANTS = [sound for sound in CLASS_OF if sound not in VOWELS]
rng = random.Random(1)


def sound_laws():
    """Each language changes some sounds at the start of a word, and some after a vowel."""
    return {
        (sound, where): rng.choice(CLASS_OF[sound])
        for sound in CLASS_OF for where in ("initial", "after a vowel") if rng.random() < 0.25
    }


def descendant(ancestor, laws):
    places = ["initial"] + ["after a vowel" if sound in VOWELS else "" for sound in ancestor]
    return [laws.get((sound, where), sound) for sound, where in zip(ancestor, places)]


languages = [sound_laws() for _ in range(30)]
rows, planted = ["group\tlanguage\tsounds"], set()
for group in range(1000):
    ancestor = [rng.choice(sounds) for sounds in [CONSONANTS, VOWELS] * rng.randint(2, 3)]
    for language, laws in enumerate(languages):
        word = descendant(ancestor, laws)
        if rng.random() < 0.01:
            at = rng.randrange(len(word))
            word[at] = rng.choice([sound for sound in CLASS_OF if sound != word[at]])
            planted.add(len(rows) + 1)
        rows.append(f"{group}\tL{language}\t{' '.join(word)}")

with open("words", "w", encoding="utf-8") as file:
    file.write("\n".join(rows))
with open("classes", "w", encoding="utf-8") as file:
    file.writelines(f"{name}: {' '.join(members)}\n" for name, members in CLASSES.items())


def run(command, exit_code, error=""):
    done = subprocess.run(
        [os.environ["PROGRAM"], *command.split(), "words", "classes"],
        capture_output=True, encoding="utf-8",
    )
    assert (done.returncode, done.stderr) == (exit_code, error), (done.returncode, done.stderr)
    return done.stdout


blamed = {int(line) for line in re.findall(r": possible .* in L\d+ \(line (\d+)\)\n", run("check", 1))}
assert planted <= blamed, f"missed the lines {sorted(planted - blamed)}"
assert len(blamed - planted) <= len(planted) // 10, f"{len(blamed - planted)} false alarms"

printed = re.findall(r"^  L\d+ +(.*?) +\(line (\d+)\)$", run("align", 0), re.MULTILINE)
assert len(printed) == len(rows) - 1
for cells, line in printed:
    assert [cell for cell in cells.split() if cell != "-"] == rows[int(line) - 1].split()[2:], line

assert len(re.findall(r"^L\d+ ~ L\d+$", run("count", 0), re.MULTILINE)) == 30 * 29 // 2

# Fifty laws of all the languages, and each planted error as an exception.
with open("known", "w", encoding="utf-8") as file:
    settings = ["initial", "initial, before [front]", "initial; before [back]"]
    for setting, sound in [(setting, sound) for setting in settings for sound in CONSONANTS][:50]:
        members = [f"L{at} {descendant([sound], laws)[0]}" for at, laws in enumerate(languages)]
        file.write(f"law {' ~ '.join(members)} ({setting})\n")
    for line in planted:
        _, language, word = rows[line - 1].split("\t")
        file.write(f"exception {language}: {word}\n")

settled = run("check --known known", 0)
assert settled.startswith("0 findings in 1,000 groups.")

# The same list, with two affixes on every word.
with open("words", "w", encoding="utf-8") as file:
    file.write(rows[0])
    for at, row in enumerate(rows[1:]):
        group, language, word = row.split("\t")
        file.write(f"\n{group}\t{language}\t( ʔ {VOWELS[at % 5]} ) {word} ( {CONSONANTS[at % 7]} )")

assert run("check --known known", 0) == settled


def write_with_pile(size):
    """Keeps eight of the languages, and puts a group first that has this many words of each."""
    pile = []
    for language in range(8):
        words = set()
        while len(words) < size:
            words.add(" ".join(rng.choice(sounds) for sounds in [CONSONANTS, VOWELS] * 2))
        pile += [f"unassigned\tL{language}\t{word}" for word in sorted(words)]

    with open("words", "w", encoding="utf-8") as file:
        file.write("\n".join(rows[:1] + pile + [row for row in rows if re.search(r"\tL[0-7]\t", row)]))


write_with_pile(20)
assert " in 1,001 groups." in run("check", 1)

write_with_pile(5000)
refusal = (
    "soundmatch: words:2: group unassigned has 5000 different words of L0, and the limit is 20;"
    " leave unassigned words out\n"
)
assert run("check", 2, refusal) == run("count", 2, refusal) == ""
