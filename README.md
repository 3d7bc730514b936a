# Gradebook

A teacher's grid of marks, in the terminal. Each row shows a student's running grade and letter, which scores were dropped, and the average they need on the remaining work to reach the next letter.

```text
                Homework ×30 ────       │
 Student         HW 1  HW 2  HW 3      ›│ Grade      Needs         Dropped
                 /10   /10   /10        │
 Bergström, E…    (7)    9     ·        │  82.65% B   >100% for A  HW 1, Quiz 2
 Haddad, Layla   9.5  (10L)    ·        │  95.30% A  top letter    HW 2, Quiz 2
 Ito, Haruki       8    EX     ·        │  67.80% D   72.6% for C  Quiz 1
 Nguyen, Linh     (M)  8.5     ·        │  75.70% C   86.1% for B  HW 1, Quiz 1
```

## Running it

    stet build
    tmp/main Algebra.json

A file holds one class. It's created at the first change, and each change is saved as it's made. In a new one, press `s` to add students, `c` to add a category with its weight and its policy on drops and late work, and `a` to add an assignment.

| Key | What it does |
|-|-|
| arrows, Tab, Home, End, Page Up, Page Down | move |
| a number, then Enter or any move | enters points |
| `m` `x` `l` `d` | marks the work missing (M), excused (EX), late (L) or ungraded (·) |
| `s` `a` `c` | adds a student, an assignment or a category |
| `S` `A` `C` | edits or removes one |
| `g` | sets the letters and their boundaries |
| `u` `r` | undoes, redoes |
| `v` | shows this student's progress slip |
| `p` | exports everyone's slip, as in `slips/Algebra 2027-01-06/Ada.txt`. `--slips FOLDER` replaces `slips` |
| `?` `q` | lists the keys, quits |

A score in brackets is dropped, and `>100%` means that the next letter is out of reach. NOTES.md has the finer rules.

## What's proved
- Excused and ungraded work gives no score. Missing work gives zero out of its full points, and late work loses exactly its penalty.
- Of a category's scores, as many are dropped as the policy allows, but never the last. No other choice gives a higher average, and nor does dropping fewer.
- A grade's letter is the best one whose boundary its exact fraction reaches. Rounded down to the two decimals that are shown, the grade is on the same side of every boundary.
- By the program's own forecast of the final grade, the needed average reaches the next boundary and a tenth of a percent less doesn't. It's only out of reach if full marks fall short.
- Setting a mark in the book changes that cell alone. When a student or an assignment is added, renamed, moved or removed, all other marks stay with their students and assignments.

## What's only tested
- Gathering a student's scores by category, weighting the categories and forecasting the final grade. These are compared with a plain model on generated terms, which also tests that any higher average is enough, and no lower one.
- That the search for the best drops ends.
- Saving, including full and failing disks, power cuts and two windows on one file.
- The slips, including that nothing about a classmate reaches one.
- The keys, the forms and undo, and that the screen and the slips show what the proved code works out. test/run.stet types into the built program, with a class of up to 2,000 students and 600 assignments.

A file is checked as it's read, and one that isn't a whole gradebook is left alone.

## The code
| In src/ | What it has |
|-|-|
| marks, book | what the teacher has entered, and the ways to change it |
| scores, drops, grade, scale, standing | from marks to a grade, a letter and a needed average |
| wording, slip, export | the slips |
| app, forms | the state of the interface |
| view, grid, dialogs, keys | the screen |
| storage, main | the file and the terminal |
