# Reviews

## 2027-01-08, after affixes
Tried, with nothing wrong found:
- 1,500 random lists of two to five languages, with missing words, variants and exceptions. Shuffling
  the rows, copying groups and marking affixes changed no finding or count, `align` gave back every
  row, and `law` before a heading always cleared it.
- Each kind of bad mark, odd Unicode, blank and multi-line rows, a list pasted in twice, an empty
  list, extreme options, and a full or closed output.
- 50,000 groups in 2 languages (2 s), 1,000 in 50 (7 s), 500 sparse languages, 5,000 copies of a
  group, words of 3,000 sounds, and 10,000 known lines (5 s). `align` takes 25 s on one group of
  10,000 words.

Below, bars separate the words of languages A, B and C in one group, and slashes a language's words.
The *p ~ f groups* are `p a|f a`, `p e|f e` and `p i|f i`. The classes are:

    labial: p b f
    dental: t d s
    nasal: m n
    vowel: a e i o u

### Bugs
**1. A line break in a word's cell silently joins two words into one.** A spreadsheet exports this
when two variants are typed on two lines of a cell:

    group,language,sounds
    one,A,p a
    one,B,f a
    two,A,p e
    two,B,f e
    three,A,p i
    three,B,f i
    four,A,p o
    four,B,"f o
    b o"

- Right: exit 2, at line 9. NOTES.md says that a control character in a word stops the run, and the
  same line break in a language's cell does.
- Seen: `check` prints "0 findings" and exits with 0, with no warning. `align` shows a word `f o b o`,
  and `count` gives `- ~ b` and `- ~ o`. On a row of its own, `b o` is flagged.
- It's the same with CR LF or a tab in the cell. So it is with a lone CR inside a word of a
  tab-separated list, though NOTES.md says that a lone CR stops the run too.

**2. One typing error gets both of the correct words blamed, and not the mistyped one.** Only the
last sound of A's last word is wrong. With `o` there, nothing is found.

    b a s a b o|t a f a t o|b a s a b o
    b i s a b o|t i f a t o|b i s a b o
    b u s a b o|t u f a t o|b u s a b o
    b e s a b n|t e f a t o|b e s a b o

- Right: one finding, which names A. B and C agree in every sound, just as in the other three groups,
  so A is the entry that breaks the pattern.
- Seen: "possible borrowing in B" and "possible typing error in C", and no finding names A. B's row is
  shown two columns out of line. If B is only renamed Z, the answer is the right one.
- It's rare. In about 2,000 random regular lists, each with one planted slip, this was the only one
  whose slip went unnamed.

### For the owner to decide
These look deliberate, or README.md or NOTES.md names them, but each can hurt a user.
1. **An exception can get the correct words of its group flagged,** since it's still aligned with them.
   Take `b a m e||t a m e`, the same with `i` and `o` for `a`, and `b e m e|s i p o p a|t e m e`. With
   `exception B: s i p o p a`, `check` reports a "possible borrowing in A or C". With B's row deleted
   it finds nothing. An unrelated word, named as an exception, did this in 31 of about 1,000 random
   lists with sound changes. Should the other words be aligned without it?
2. **A second `--known` silently replaces the first.** With `--known laws --known loans`, the laws
   aren't applied, and that file needn't even exist. Should it be refused, or both be read?
3. **An exception with `#` in its word can silence another word.** With the p ~ f groups, `p o|b o` and
   `p u # n a|b o # n a`, the line `exception B: b o # n a` clears `b o`, and leaves the word that was
   meant flagged. The known file gets no warning. Should it?
4. **A slip in a language's name hides the word.** With the p ~ f groups and `p o|b o`, typing `b` for
   the language `B` in the last row gives "0 findings". An invisible U+200B or U+FEFF in a group's
   name splits that group as silently. Should a language with one word, or such a name, get a warning?
5. **A law of three languages with one mistyped sound gets no warning,** as in `law A p ~ B p ~ C ff`,
   if its other two languages cover a match. Should a sound that no file has get one?

The prices that the owner has already accepted are as README.md gives them. Beside the p ~ f groups,
the pile `p a n/m i/t u|b e n/s a/d o` hides both `p o|b o` and `p u|b u`. The mixture
`p a/p e|f a/f e` hides `p o|b o`, with its warning. Three like loans attest each other, even if they
share a word. A word that most languages borrowed points at the one that didn't. An extra sound that
no other word has, as in `p a|f a s`, isn't listed.

## 2027-01-08, a second look
The code is unchanged since the review above, whose notation and classes this one uses.

Tried, with nothing wrong found:
- 2,100 random lists whose languages, sounds and classes have the known file's own punctuation or
  keywords in them. All 9,400 headings worked as laws, and all 4,200 words as exceptions.
- 1,000 random lists with no marks, some malformed, against the program from before affixes. The
  three commands gave the same output, messages and exit codes.
- Files through links and pipes, swapped, in UTF-16 or Latin-1, `align` piped into `check`, and a
  full or closed standard error.
- 20,000 groups with `--min-support 30` (5 s, 1 GB), and 5,000 mixtures (1 s). 100 groups in 300
  languages, with a slip in a fifth of the words, take `check` 115 s and 4.4 GB.

### Bugs
**1. A match is flagged in a setting where it's well attested, with too low a count, if the words that
attest it have one sound.** Such stems are common in Polynesian or French.

    t o|t o
    s o|s o
    d o|d o
    o|u
    o|f u
    m o|m u

- Right: no flag for `o ~ u` as final. README.md defines `final` as no sound after, and says that
  `check` prints settings in those terms. Two other groups have a final `o ~ u`, as `align` shows.
  README.md says that a flag's support is exact, and that no match is flagged in a setting where it's
  well attested, which is also rule 4 of NOTES.md.
- Seen: the last group is a "possible typing error", since "A o ~ B u (A final; B final) is in 0 other
  groups".
- It's the same for `initial`. On 1,500 random lists of short words, I recounted each heading's support
  from `align`. Of 68,806 headings, 1,836 were wrong, and 642 of those were well attested in the
  printed setting. Each wrong one had a bare `initial` or `final`.

**2. A tie is blamed on the language whose name comes first, if both words have another slip.** In the
last group, A's `b` and B's `m` and `d` are wrong. Only A and B have evidence about `t`.

    p a n|p a n|p a n
    p i n|p i n|p i n
    p u n|p u n|p u n
    t e|t e|
    t i|t i|
    t u|t u|
    b o n t|p o m d|p o n t

- Right: `t ~ d` is blamed on "A or B", whatever they're called. README.md says that all the entries in
  a tie are named. NOTES.md excepts a tie in which one is at fault in another match, but here both are.
- Seen: "possible borrowing in A", with A's correct `t` marked, and "possible typing error in B", with
  only its `m` marked. If A is only renamed Z, it's "possible borrowing in B", with `m` and `d` marked,
  and "possible typing error in Z".
- Both words are still named, so the harm is a wrong sound marked and a wrong cause.

### For the owner to decide
1. **A wholly regular word can be flagged,** since alignments go by the classes alone. Add the classes
   `velar: k` and `glottal: ʔ`. Take `t a k a|k a ʔ a`, `t i k i|k i ʔ i`, `t u k u|k u ʔ u`,
   `k a t a|ʔ a k a`, `k i t e|ʔ i k e` and `k u t u|ʔ u k u`, as in Maori and Hawaiian. Then
   `t a k a t a k a|k a ʔ a k a ʔ a` is aligned a syllable out of line, and is a "possible borrowing"
   with five irregular matches. Laws for `t ~ k` and `k ~ ʔ` don't clear it, though one class for `k`
   and `ʔ` does. Of 200 regular lists with Polynesian sound changes, and about 290 groups each, 67 had
   a finding. Should README.md warn of this, or should laws guide the alignment?
2. **`y` is always a vowel, which hides slips in a list that spells the glide that way.** NOTES.md says
   that vowels are known by their IPA letters, but README.md doesn't. Add the class `glide: y j`. Beside
   `y a|d a`, `y e|d e` and `y i|d i`, the slip `y o|n o` gives "0 findings", and `law A y ~ B d` covers
   no match. With `j` for `y`, it's flagged. Should the classes be able to say what's a vowel?
3. **Ditto marks in a CSV column that's ignored can drop a row.** With a `source` column and the p ~ f
   groups, the rows `four,A,p o,"` and `four,B,b o,"` give "0 findings" and no warning. That's valid
   CSV, in which the second row is inside the first one's cell. Should a cell that holds what looks
   like a row get a warning?
