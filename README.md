# Gradebook

This program keeps a teacher's marks for a class, in a grid in the terminal. As she enters them, each student's row shows their grade and letter, which scores were dropped, and what they need on the remaining work to reach the next letter. It also writes a progress slip for each student, and exchanges marks with a spreadsheet.

## Your first class
Build the program, and start it with the name of a file that doesn't exist yet. A file holds one class. It's created at the first change, and each change is saved as it's made.

    stet build
    tmp/main Algebra.json

Then type each of these rows, leaving out the spaces between its parts. Wait for the form to close after Esc.

| To | Type |
|-|-|
| add three students | `s` `Ada` Enter `Ben` Enter `Cy` Enter Esc |
| add Homework, with a weight of 40 and one score dropped | `c` `Homework` Tab `40` Tab `1` Enter |
| add Tests, with a weight of 60 | `c` `Tests` Tab `60` Enter |
| add some homework, out of 10 | `a` `HW 1` Tab `10` Enter |
| mark it, with Ben's missing | `7` Enter `m` `9` Enter |
| add some more | `a` `HW 2` Tab `10` Enter |
| mark it, with Cy excused | `9` Enter `8` Enter `x` |
| add a test, choosing its category with the right arrow | `a` `Test 1` Tab `50` Tab Right Enter |
| mark it | `42` Enter `31` Enter `48` Enter |
| add the test that's still to come | `a` `Test 2` Tab `50` Enter |

On a screen of 80 columns, the grid now looks like this:

```text
          Homework ×… Tests ×60 ───          │
 Student   HW 1  HW 2 Test 1 Test 2          │ Grade      Needs         Dropped
           /10   /10    /50    /50           │
 Ada        (7)    9     42      ·           │  86.40% B   96.0% for A  HW 1
 Ben        (M)    8     31      ·           │  69.20% D   64.7% for C  HW 1
 Cy          9    EX     48      ·           │  93.60% A  top letter
```

Press `p` to write everyone's slip, and `q` to quit. Ada's is in `slips/Algebra 2027-01-07/Ada.txt`, with your own date in place of that one:

```text
Progress slip for Ada
Algebra, 2027-01-07

Grade so far: 86.40% (B)
Scoring 96.0% on each remaining assignment would reach A.

Homework: 90.00% (weight 40, drops up to 1)
  HW 1     7 / 10  dropped, class average 53.33%
  HW 2     9 / 10

Tests: 84.00% (weight 60)
  Test 1  42 / 50  class average 80.66%
  Test 2   - / 50  not graded yet

Missing work counts as zero. Excused and ungraded work doesn't count.
Letters begin at: A 90, B 80, C 70, D 60, F 0
```

## Everyday use
### Reading the grid
- **A score in brackets is dropped.** The program drops the scores whose removal helps that student most.
- `M` is missing work, which counts as zero. `EX` is excused and `·` is ungraded, and neither counts. `L` is late work, which loses its category's penalty, if you've set one.
- **Needs** is the percentage to score on each remaining assignment to reach the next letter. `>100%` means that the letter is out of reach.
- The top line ends with the class average of the assignment at the cursor, as in `Class average 80.66%`. That's the mean of its scores, with missing work as zero and dropped scores included, rounded down.
- A long name is cut in the middle, as in `Home…k 12`, so two can look alike. The line under the grid spells out the names at the cursor.

### Keys
| Key | What it does |
|-|-|
| arrows, Tab, Shift-Tab, Home, End, Page Up, Page Down | move the cursor |
| a number, then Enter or any move | enters points. Esc cancels them |
| Backspace | erases the last typed character. Alt-Backspace, Ctrl-U and Ctrl-W erase all of the typed points |
| `m` `x` | marks the work missing or excused, and moves down, as Enter does |
| `l` | turns late on or off, even right after points, and doesn't move |
| `d` or Delete | makes the work ungraded again, and doesn't move |
| `s` `a` `c` | adds a student, an assignment or a category |
| `S` `A` `C` | edits or removes one |
| `g` | sets the letters and their boundaries |
| `u` `r` | undoes, redoes |
| `v` | shows this student's slip |
| `p` | exports everyone's slip |
| `e` `i` | exports a spreadsheet, imports one |
| `?` `q` | lists the keys, quits |

Points above what's possible are extra credit, and get a warning as they're entered. In the last row or column, a move stays where it is. So if you type one number too many, it replaces the last student's mark.

In a form, Tab, Shift-Tab, Up and Down choose a field, and Enter saves it. Esc closes a form or a message. In a form that edits something, **the Remove button comes after the last field, and asks nothing** before it acts. `u` brings back what it removed.

### Slips
The `slips` folder is beside the class's file, wherever the program was started, and has a folder for each class and day. To put those somewhere else, start the program with `--slips FOLDER`.

An export deletes nothing. If that day's folder has other `.txt` files, such as the slip of a student who has been renamed, it warns `Old slips remain: Adda.txt +1.` Delete those before you print the folder.

A slip gives an assignment's class average **only where at least two of that student's classmates have a score, and at least one of those is above zero** after any penalty. Otherwise it could give their marks away. That's why Ada's slip has none for HW 2.

### Spreadsheets
A sheet is UTF-8 CSV, with commas. `e` writes one beside the class's file, as in `Algebra 2027-01-07.csv`. If that name is taken, it adds ` (2)`, ` (3)` and so on. The class above gives this:

```text
Student,Homework: HW 1 /10,Homework: HW 2 /10,Tests: Test 1 /50,Tests: Test 2 /50,Grade,Letter
Ada,7,9,42,,86.40%,B
Ben,M,8,31,,69.20%,D
Cy,9,EX,48,,93.60%,A
```

`i` asks for a sheet's path, from the class's folder unless it's absolute, and shows what would change. Enter imports it as one change, which `u` takes back, and Esc cancels.

- One column is headed `Student`. Another heading names an assignment as above, or by its name alone. In the form above, a new name in one of your categories adds that assignment. `Grade` and `Letter` are ignored, and other columns are skipped.
- A mark is `9.5`, `9.5L`, `L`, `M` or `EX`. An empty cell leaves the mark as it is, late work stays late, and `L` alone keeps any points.
- **Names have to match, apart from case and surrounding spaces.** A near match is never guessed at, so `Haruki Ito` isn't `Ito, Haruki`, and `Nunez` isn't `Núñez`. Look at the new students in the preview before you press Enter.
- One fault refuses the whole sheet, with the reason and the row. A fault is a cell that isn't a mark, a missing or repeated name, something beyond the last heading, or a heading that's ambiguous, repeated or has other points than the class's assignment.

### Two windows on one class
If another window has changed the file, this one says so at your next change, export or import, and shows the new version. The cursor stays on the student of the same name, and on the assignment with the same name and category. If either is gone, the message adds `The cursor has moved.`

## Limits
- The grid ignores a paste, and capital M, X and L. It also ignores an odd first character of points, such as a Unicode minus, so `−5` enters 5. A roster that's pasted into the student form becomes one student, so import it as a sheet instead.
- Lowering the points possible gives no warning of the extra credit that it makes.
- An older sheet brings back an assignment that you've renamed since, so that it counts twice. The preview lists it as new.
- Turkish capitals don't match their small letters, so `IŞIK` and `Işık` are two students.
- Two classes can share a day's slips, and one's then replace the other's. That happens to classes of the same name that share a `--slips` folder, to `Math 7:1.json` and `Math 7_1.json` in one folder, and to classes that are opened in turn through one link.
- Whatever else can be worked out from the class averages isn't hidden. For example, two slips from before and after a classmate was graded give that classmate's score.
- If the class's file is deleted while it's open, `q` doesn't write it again. Once a message has said that it's gone, the next change does.
- Most terminals send Alt as Esc with the key right behind it. So Esc and another key, even a second Esc, are taken as Alt and that key if they come within 50 ms, or while the program is busy. A key with Alt doesn't count as Esc, and on the grid a letter with Alt does nothing, so let Esc take effect before you type on. A connection so slow that it parts the two can make Alt look like Esc.

NOTES.md has the finer rules.

## What's proved, and what's only tested
What's proved holds for any class and any marks, while a test only tries some. In short, the arithmetic of grades and the ways of changing a class are proved. The keys, the screen and the text of slips and sheets are only tested.

The proofs cover calls that return. They don't rule out a panic, as from an overflow, which is checked for at run time.

### Grades
src/rules.stet defines a grade from the marks, without calling the code that works one out. These are **proved:**

- Excused and ungraded work is left out of a student's grade. Missing work counts as zero out of its full points, and late work loses exactly its penalty.
- A category's average is the points earned over the points possible, without the scores that are listed as dropped. The grade is exactly the weighted mean of those averages, so it lies between the lowest and the highest.
- A student has a grade once some of their work counts in a category that has a weight, and not before.
- In each category, as many scores are dropped as the policy allows, except that one is always kept. No other drops that it allows give a higher grade, and nor does dropping none. The search for them ends.
- A student's letter is the best one whose boundary their exact grade reaches. Rounded down to two decimals, the grade is on the same side of every boundary.
- The letter that's aimed for is the one just above theirs. Every student who has a grade gets one to aim for, unless they have the top letter or no work left.
- A student who scores at least the needed average on each remaining assignment gets that letter or a better one. At a tenth of a percent less on each, or lower, they don't. If it's out of reach, even full marks don't get there. This supposes that nothing else changes, so no more work is added or marked late. Nothing is claimed of scores that are above the needed average on some assignments and below it on others.

These are **only tested:**

- The rules in src/rules.stet are the ones that were meant. Standings are compared with a separate model, on terms with up to five categories, decimal points and weights, and their own letters.
- The screen and the slips show what the proved code works out, in the right student's row, and write a percentage correctly.

### Class averages
src/rules.stet also defines a class average. These are **proved:**

- An assignment has a class average once someone has a score on it, and not before. It's exactly the mean of those scores, dropped or not, over the points possible, and it's rounded down as a grade is.
- A slip is given the averages of the same class that its marks come from.
- The check for putting an average on a slip says yes just when at least two other students have a score, and at least one of those is above zero after any penalty. It isn't claimed that nothing can be worked out from the averages that are shown.

These are **only tested:**

- The top line and each line of a slip show the right assignment's average, and a slip leaves out those which fail that check. A model of a teacher at work checks the top line after each action in two windows, and the slips at each export.
- A slip is the same whether the classmates have zeros or no scores, and nothing about a classmate reaches one apart from the class averages.

### Entering and editing
These are **proved:**

- Setting a mark changes that cell alone.
- When a student, an assignment or a category is added, edited, moved or removed, all other marks stay with their students and assignments. A change that's refused leaves them as they were.

These are **only tested:**

- Each key changes the right cell or item, the forms accept and refuse what they should, the students are in order, extra credit gets its warning, and undo and redo go to the right place. Runs of 150 actions are compared with the teacher's model after each one.
- Points stay in their cell through any move, whatever is held with it. Erased digits are gone, on the grid and in a form, in seven ways of sending Backspace.
- No dialog closes for a key with Alt, apart from Enter in a form or the list of categories. There, Enter, Tab, Up and Down do just what the plain keys do, whatever is held.
- A long name is cut in the middle.

### Saving, and second windows
These are **proved:**

- Each entry, edit, import, undo and redo that changes the class asks for a save, and a save that succeeds has written the class that it was given.
- A save only asks to replace the bytes that this window last read or saved, or the very ones that it's writing. Only saves and the two exports write to files.
- When a window takes up another's change, either it finds that the cursor has moved, or the cursor is on a student of the same name, and an assignment with the same name and category, apart from case.

These are **checked at run time:**

- A file is checked as it's read, and one that isn't a whole gradebook is left alone.
- Each save, export and import checks that the file hasn't changed. Windows of this program take turns at saving, but another program's write could be lost if it came between the check and the save.

These are **only tested:**

- The save that's asked for is made before the screen shows the change, and a change that can't be saved is taken back.
- A window that's behind the file neither accepts an entry nor exports slips. Its alert says that the cursor has moved just when its student or assignment is gone. The teacher's model follows two windows and their cursors through full disks and power cuts. Other tests have failing disks, and two windows that save at the same moment.

### Exports
These are **proved:**

- Exporting slips only makes folders and saves files. It deletes nothing, but it does replace a file that has a slip's name.
- Exporting a sheet only creates a file under a name that's free, so it replaces and deletes nothing. That rests on the library's `save_new`, which on a few shared disks can't rule out another program taking the name at the same instant.
- Each path that an export writes begins with that of the folder which it's given. package.stet adds no limit, since it has to allow a slip beside any file.

These are **only tested:**

- A name such as `../Ada` can't lead back out of that folder.
- A slip says what it should. The slips folder is beside the class's file, so that classes in different folders keep their own. Old slips are found and warned of, on disks that do and don't ignore case.
- A sheet has the right contents, name and folder. It imports as no change, and rebuilds the class in an empty one, even with names full of colons, slashes and quotes.

### Imports
A preview holds the class as it is "before" and "after" the sheet's marks. These are **proved:**

- The two differ only in marks. The preview counts exactly the marks that are filled between them, and holds each replaced mark once and no others.
- "After" has the class's categories and letters, and as many more students and assignments as the preview calls new.
- Accepting a preview either makes the class its "after", as one step for undo, or changes nothing.
- An empty cell keeps its mark, points keep late work late, and `L` keeps any points. No cell clears a mark back to `·`, but `L` over missing or excused work leaves it late and not graded yet, so a missing zero stops counting.

These are **only tested:**

- A sheet is read correctly, or refused for the right reason and at the right row. Each cell goes to the right student and assignment, and `9.5L`, `M` and `EX` enter what they say.
- "Before" has the class's marks, and "after" has the sheet's entered over them, so an import keeps the marks that the sheet leaves alone.
- The preview says the right words, including those on extra credit, and knows whether there's anything to import. The teacher's model checks imports among other changes, with a second window and full disks.

### The built program
This is **only tested.** test/run.stet types into it, with classes in other folders, and with 2,000 students and 600 assignments, whose slips are written and whose sheet is exported and imported.

## The code
`stet prove` proves the claims, and `stet test --scripts` runs the tests. A module's own tests are beside it, in a .tests file of the same name.

| In src/ | What it has |
|-|-|
| marks, book | what the teacher has entered, and the ways to change it |
| names | what makes two names the same, and their order |
| scores, drops, tally, grade, scale, standing | from marks to a grade, a letter and a needed average |
| class_average | how the whole class did on an assignment |
| rules, fractions, proofs/ | what the claims mean by a grade or an average, and their lemmas. None of it runs |
| wording, slip, export | shared phrases, the slips, and the files that are exported |
| headings, sheet_writer, sheet_reader, preview | a sheet's text, and what importing one would change |
| invalid | the failure for a form or a sheet that's refused |
| app, forms | the state of the interface |
| view, grid, dialogs, keys | the screen, and its keys |
| keyboard, held_keys | which key the terminal's bytes mean, and what it does with Shift, Ctrl or Alt held |
| storage, main | the file and the terminal |
| samples.tests, driver.tests | the classes that tests start from, and a screen with no terminal |
| model.tests, teacher.tests | the plain models of a standing, and of a teacher's keys |
| end_to_end/ | tests of the whole program, in a file for each subject. Their helpers are in machine.tests and desk.tests |
