# One class on each line: its name, a colon and its sounds.
labial: p b f v
dental: t d
velar: k g
sibilant: s z
nasal: m n
liquid: l r
vowel: a e i o u
