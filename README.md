# Gradebook

A teacher's grid of marks, in the terminal. Each row shows a student's running grade and letter, which scores were dropped, and the average they need on the remaining work to reach the next letter.

```text
                Homework ×30 ────       │
 Student         HW 1  HW 2  HW 3      ›│ Grade      Needs         Dropped
                 /10   /10   /10        │
 Bergst…, Elin    (7)    9     ·        │  82.65% B   >100% for A  HW 1, Quiz 2
 Haddad, Layla   9.5  (10L)    ·        │  95.30% A  top letter    HW 2, Quiz 2
 Ito, Haruki       8    EX     ·        │  67.80% D   72.6% for C  Quiz 1
 Nguyen, Linh     (M)  8.5     ·        │  75.70% C   86.1% for B  HW 1, Quiz 1
```

## Running it

    stet build
    tmp/main Algebra.json

A file holds one class. It's created at the first change, and each change is saved as it's made. In a new one, press `s` to add students, `c` to add a category with its weight and its policy on drops and late work, and `a` to add an assignment.

| Key | What it does |
|-|-|
| arrows, Tab, Home, End, Page Up, Page Down | move, with or without Shift, Ctrl or Alt. Shift-Tab moves left |
| a number, then Enter or any move | enters points |
| Backspace | erases the last typed character. Alt-Backspace, Ctrl-U and Ctrl-W erase all of the typed points |
| `m` `x` `l` `d` | marks the work missing (M), excused (EX), late (L) or ungraded (·) |
| `s` `a` `c` | adds a student, an assignment or a category |
| `S` `A` `C` | edits or removes one |
| `g` | sets the letters and their boundaries |
| `u` `r` | undoes, redoes |
| `v` | shows this student's progress slip |
| `p` | exports everyone's slip, as in `slips/Algebra 2027-01-06/Ada.txt` |
| `e` | exports the marks and grades as a spreadsheet, as in `Algebra 2027-01-06.csv` |
| `i` | imports marks, students and assignments from a spreadsheet |
| `?` `q` | lists the keys, quits |

In a form, Tab, Up and Down choose a field and Enter saves it, whatever is held with them. Shift-Tab goes back.

Esc closes a form or a message, and cancels typed points. A key with Alt held doesn't count as Esc, and on the grid a letter with Alt does nothing. **Most terminals send Alt as Esc with the key right behind it,** so Esc and another key, even a second Esc, are taken as Alt and that key if they come within 50 ms, or while the program is busy. Let Esc take effect before you type on. A link so slow that it parts the two can make Alt look like Esc.

A score in brackets is dropped, and `>100%` means that the next letter is out of reach.

The top line ends with the class average of the assignment at the cursor, as in `Class average 81.71%`. That's the mean of its scores, with missing work as zero and dropped scores included, rounded down. A slip has it on an assignment's line **only where at least two of that student's classmates have a score, and at least one of those is above zero** after any penalty. Otherwise it could give their marks away. Whatever else can be worked out from averages isn't hidden. For example, two slips from before and after a classmate was graded give that classmate's score.

If another window has changed the file, this one says so at your next change, export or import, and shows the new version. The cursor stays on the student of the same name, and on the assignment with the same name and category. If either is gone, the message adds `The cursor has moved.`

A student's or an assignment's name that's too long for the grid is cut in the middle, as in `Home…k 12`. Names that differ only in the middle can still look alike, so the line under the grid spells out those at the cursor.

The `slips` folder is beside the class's file, wherever the program was started. `--slips FOLDER` replaces it. Classes of the same name mustn't share a `--slips` folder, or one's slips will replace the other's.

An export deletes nothing. If that day's folder has other `.txt` files, such as the slip of a student who has been renamed, it warns `Old slips remain: Adda.txt +1.` Delete those before you print the folder.

### Spreadsheets
A sheet is UTF-8 CSV, with commas. `e` writes one beside the class's file. If the name is taken, it adds ` (2)`, ` (3)` and so on.

```text
Student,Homework: HW 1 /10,Homework: HW 2 /10,Tests: Test 1 /50,Grade,Letter
"Ito, Haruki",8,M,41,81.20%,B
"Núñez, Ana",EX,9.5L,,85.50%,B
```

`i` asks for a sheet's path, from the class's folder unless it's absolute, and shows what would change. Enter imports it as one change, which `u` takes back, and Esc cancels.

- One column is headed `Student`. Another heading names an assignment as above, or by its name alone. In the form above, a new name in one of your categories adds that assignment. `Grade` and `Letter` are ignored, and other columns are skipped.
- A mark is `9.5`, `9.5L`, `L`, `M` or `EX`. An empty cell leaves the mark as it is, late work stays late, and `L` alone keeps any points.
- **Names have to match, apart from case and surrounding spaces.** A near match is never guessed at, so `Haruki Ito` and `Nunez, Ana` would be new students. Look at the new students in the preview before you press Enter.
- One fault refuses the whole sheet, with the reason and the row: a cell that isn't a mark, a missing or repeated name, something beyond the last heading, or a heading that's ambiguous, repeated or has other points than the book's.

NOTES.md has the finer rules.

## What's proved
These hold for any book and any student's marks. src/rules.stet defines a grade and a class average from the marks, without calling the code that works one out.

- Excused and ungraded work is left out of a student's grade. Missing work counts as zero out of its full points, and late work loses exactly its penalty.
- A category's average is the points earned over the points possible, without the scores that are listed as dropped. The grade is exactly the weighted mean of those averages, so it lies between the lowest and the highest. A student has a grade once some of their work counts in a category that has a weight, and not before.
- In each category, as many scores are dropped as the policy allows, except that one is always kept. No other drops that it allows give a higher grade, and nor does dropping none. The search for them ends.
- A student's letter is the best one whose boundary their exact grade reaches. Rounded down to two decimals, the grade is on the same side of every boundary.
- The letter that's aimed for is the one just above theirs. Every student who has a grade gets one to aim for, unless they have the top letter or no work left.
- A student who scores at least the needed average on each remaining assignment gets that letter or a better one. At a tenth of a percent less on each, or lower, they don't. If it's out of reach, even full marks don't get there. This supposes that nothing else changes, so no more work is added or marked late. Nothing is claimed of scores that are above the needed average on some assignments and below it on others.
- An assignment has a class average once someone has a score on it, and not before. It's exactly the mean of those scores, dropped or not, over the points possible, and it's rounded down as a grade is. A slip is given the averages of the same book that its marks come from.
- The check for putting an average on a slip says yes just when at least two other students have a score, and at least one of those is above zero after any penalty. It isn't claimed that nothing can be worked out from the averages that are shown.

Those proofs cover working out the answers. Showing them on the screen and the slips is only tested.

These are about changes and files:

- Setting a mark in the book changes that cell alone. When a student, an assignment or a category is added, edited, moved or removed, all other marks stay with their students and assignments. A change that's refused leaves them as they were.
- Each entry, edit, import, undo and redo that changes the book asks for a save, and a save that succeeds has written the book that it was given.
- When a window takes up a changed book, either it finds that the cursor has moved, or the cursor is on a student of the same name, and an assignment with the same name and category, apart from case. It's only tested that the alert then says so, and that it doesn't while both are still there.
- A save only asks to replace the bytes that this window last read or saved, or the very ones that it's writing. Only saves and the two exports write to files.
- Exporting a sheet only creates a file under a name that's free, so it replaces and deletes nothing. That rests on the library's `save_new`, which on a few shared disks can't rule out another program taking the name at the same instant.
- Exporting slips only makes folders and saves files. It deletes nothing, but it does replace a file that has a slip's name.
- Each path that an export writes begins with that of the folder which it's given. It's only tested that a name such as `../Ada` can't lead back out of it. package.stet adds no limit, since it has to allow a slip beside any file.

These are about imports:

- A preview holds a "before" book and an "after" book, which differ only in marks. It counts exactly the marks that are filled between them, and holds each replaced mark once and no others. It's only tested that "before" has the class's marks, and that "after" has the sheet's entered over them.
- The "after" book has the class's categories and letters, and as many more students and assignments as the preview calls new.
- Accepting a preview either makes the class that "after" book, as one step for undo, or changes nothing. Deciding whether there's anything to import is only tested.
- An empty cell keeps its mark, points keep late work late, and `L` keeps any points. No cell clears a mark back to `·`, but `L` over missing or excused work leaves it late and not graded yet, so a missing zero stops counting. What `9.5L`, `M` and `EX` enter is only tested, as is applying each cell to the right mark.

The proofs cover calls that return. They don't rule out a panic, as from an overflow, which is checked for at run time.

## What's only tested
- That the screen and the slips show what the proved code works out, in the right student's row, and how a percentage is written.
- That points stay in their cell through any move, whatever is held with it, and how a long name is cut.
- That no dialog closes for a key with Alt, apart from Enter in a form or the list of categories. That Enter, Tab, Up and Down do just what the plain keys do there, whatever is held. That erased digits are gone, on the grid and in a form, in seven spellings of Backspace.
- Which cell or item a key changes, what the forms accept and refuse, the order of the students, the warning about extra credit, and where undo and redo go. Runs of 150 actions are compared with a plain model after each one.
- That the save which is asked for is made before the screen shows the change, and that a change which can't be saved is taken back. The same model follows two windows on one file, through full disks and power cuts, and checks that one which is behind the file neither accepts an entry nor exports slips, and where its cursor then is. Other tests have failing disks, and two windows that save at the same moment.
- That the top line and each line of a slip show the right assignment's class average, and that a slip leaves out those which fail that check. A slip is the same whether the classmates have zeros or no scores. The teacher's model checks the top line after each action in two windows, and the slips at each export.
- The slips, including that nothing about a classmate reaches one apart from the class averages. That the slips folder is beside the class's file, so that classes in different folders keep their own. Finding old slips and warning of them, on disks that do and don't ignore case.
- What an exported sheet holds, its name and its folder. That it imports as no change, and rebuilds the class in an empty one, with names full of colons, slashes and quotes.
- Reading a sheet, what's refused and at which row, and which student and assignment each cell goes to. That an import as a whole keeps the marks that the sheet leaves alone, and the preview's words, including extra credit. The teacher's model checks imports among other changes, with a second window and full disks.
- That the rules in src/rules.stet are the ones that were meant. Standings are also compared with a separate model, on terms with up to five categories, decimal points and weights, and their own letters.
- The built program. test/run.stet types into it, with classes in other folders, and with 2,000 students and 600 assignments, whose slips are written and whose sheet is exported and imported.

## What's checked at run time
- A file is checked as it's read, and one that isn't a whole gradebook is left alone.
- Each save, export and import checks that the file hasn't changed. Windows of this program take turns at saving, but another program's write could be lost if it came between the check and the save.

## The code
| In src/ | What it has |
|-|-|
| marks, book | what the teacher has entered, and the ways to change it |
| scores, drops, tally, grade, scale, standing | from marks to a grade, a letter and a needed average |
| class_average | how the whole class did on an assignment |
| rules, fractions, proofs/ | what the claims mean by a grade or an average, and their lemmas. None of it runs |
| wording, slip, export | the slips, and the files that are exported |
| headings, sheet_writer, sheet_reader, preview | a sheet's text, and what importing one would change |
| app, forms | the state of the interface |
| view, grid, dialogs, keys | the screen |
| keyboard | which key the terminal's bytes mean |
| storage, main | the file and the terminal |
| model.tests, teacher.tests | the plain models of a standing, and of a teacher's keys |
