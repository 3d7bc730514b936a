# Reviews

## 2027-01-06, at 03065bd
Two bugs, both in typing points on the grid. No wrong grade or class average was found.

The examples are on a screen of 80 by 24. "The small class" has Ada, Ben and Cy, with Test 1 and Test 2 out of 100 and ungraded, and the cursor on Ada's Test 1.

### Bugs
**1. Alt-Enter and Alt-Tab throw away the typed points, with no warning.**
- Input: in the small class, type `9`, Alt-Enter, `8`, Enter. Alt-Enter is the bytes `1b 0d`, as tmux sends for `M-Enter`.
- Right answer: Ada has 9 and Ben has 8. NOTES.md says that a key that moves, Enter included, does the same with Alt held, and that every move enters the typed points first. Rule 8 says that they stay in their cell.
- What it did: the cursor moved down as usual and Ben got 8, but Ada was left ungraded, with no message. A correction is lost in the same way: `3`, Alt-Enter over an 8 left the 8.
- Alt-Tab (`1b 09`) loses them too, and so does Alt-Down when it's sent as `1b 1b 5b 42`. tmux's `M-Down` works. After `9,5`, Alt-Enter moved on, where it should refuse the points and stay put.

**2. Where Backspace sends Ctrl-H, it doesn't erase typed points, so the wrong digit joins the right one.**
- Input: in the small class, type `7`, Backspace as the byte `08`, `8`, Enter. Some terminals send that byte for Backspace.
- Right answer: Ada has 8. Backspace as `7f` erases a digit, and `08` itself erases in the student form, where `Dex`, `08`, `e` adds Dee.
- What it did: the 7 stayed in the cell, and 78 was saved, giving `78.00% C`.

### For the owner to decide
Each of these was seen. They may be deliberate, but could hurt.
1. **After "Not saved", the cursor can be on another student.** One window is on Ben's Test 1, and a second adds Abe. In the first, `20`, Enter says "Press Esc, and then make the change again." Esc, `20`, Enter then replaces Ada's 45, since she's now in that row. The grid shows the move, but the message doesn't mention it. An import that adds a student moves the cursor likewise, as NOTES.md says.
2. **A slip's class average can still give marks away.** Ada has 90 of 100, and her two classmates are missing. Her slip says `class average 30.00%`, so both have zero. In a class of eight, her slip says `81.71%` before Eli's test out of 50 is graded and `80.00%` after, which gives his 34. With just one classmate's score the line has no average, though the ticket asks for one. That's the open question in NOTES.md.
3. **Late over missing work removes the zero.** With `M` and 90, each out of 100, Ada has `45.00% F`. `l` twice on the `M` leaves it ungraded, and she has `90.00% A`, with no message. An `L` in a sheet gives that grade too, though its preview lists the change.
4. **Two classes can still share a folder of slips without `--slips`.** `Math 7:1.json` and `Math 7_1.json` in one folder do. So do classes in two folders, opened in turn through one link that's pointed at each, despite rule 9. Each time, one Ada's 55% replaced the other's 95%, and it said `Wrote 1 slip`.
5. **If the class's file is deleted while it's open, `q` quits without writing it again.** After one alert that the file is gone, `p` succeeded and `q` said nothing, leaving no file.
6. **Some input on the grid is ignored without a word.** A pasted `85` enters nothing. Nor do `M` and `EX`, typed as the grid shows them. Enter then moves on, and the work stays ungraded.
7. **Turkish capitals don't match.** A sheet's `IŞIK` is previewed as a new student beside `Işık`, though case shouldn't matter.

Two limits that the owner has already accepted are as described. Classes of one name that share `--slips` replace each other's slips. And uneven scores can miss the letter: with 7 of 10, Ada needs `81.0% for B`, but 10 of 10 and 62 of 100 give her `65.83% D`.

### What else was tried
All of it was typed into the built program, and none showed a bug.
- Grades, needed averages and class averages on 227 slips from 60 random classes, against a separate model that uses exact fractions and tries every set of drops. They had ties, weights of 0, penalties of 100%, extra credit, and points possible from 0.01 to 1,000,000.
- The top line after entries, undo, a changed penalty or points possible, and a moved assignment. Screens down to 1 by 1, wide characters, and scrolling a long slip and preview.
- 42 odd names, for both students and assignments, with formulas, quotes, slashes, `..` and 300 bytes. Each student got a slip, and the sheet imported as no change and rebuilt the class. Also 24 odd or faulty sheets, odd paths to the class, and time zones.
- Two windows, with a change during a form, a preview or a quit. A file that was cut short, empty or reached through a link, and a slip that was a link to the class's file.
- 2,000 students and 600 assignments, on a screen of 160 by 50. All graded, with 10 drops, `p` took 1 s and a move about 15 ms. With 100 ungraded and 100 drops, they took 7 s and about 180 ms.

## 2027-01-06, a second review, at 0e21152
This one looked at the forms, alerts, long sessions and interrupted saves. It found two more bugs, both with a key that's pressed in a dialog while Alt, Shift or Ctrl is held. The code hasn't changed since the review above, so its two bugs still stand.

Each example starts from this class, on a screen of 80 by 24, with the cursor on Ada's Test 1. Both tests are out of 100, in the category Tests.

| Student | Test 1 | Test 2 |
|-|-|-|
| Ada | 45 | 90 |
| Ben | 60 | 70 |
| Cy | 80 | 85 |

### Bugs
**1. A key with Alt held closes a form or an alert, and what's typed next overwrites marks.**
- Input: `s`, `An`, Alt-Backspace to erase the word, `Emmy`, Enter. Alt-Backspace is the bytes `1b 7f`, as tmux sends for `M-BSpace`.
- Right answer: the form stays open until Esc, whether or not it knows that key, and no mark changes. The teacher was only typing a name.
- What it did: the form closed, and nobody was added. Ada's 45 and Ben's 60 were both saved as missing, with no message. Ada fell from `67.50% D` to `45.00% F`, and Ben from `65.00% D` to `35.00% F`. Undo only helps if that's noticed before quitting.
- One key can be enough. `S`, Home, Alt-D (`1b 64`, a shell's key to delete a word) closed the form and erased Ada's 45, giving her `90.00% A`.
- `a`, `Quiz`, Tab, `10`, Alt-Enter, `8`, Enter added no quiz, and replaced Ben's 60 for Test 1 with 8. With a plain Enter, it adds the quiz and gives Ada 8 for it.
- Alt-Enter also closes "Not saved", though NOTES.md says that only Esc does. After a change in a second window, `5`, Enter brought up the alert. Then `6`, Alt-Enter, `7`, Enter went past it, and gave Ben the 7 that was meant for Cy.

**2. In a form, Enter or Down with Shift or Ctrl held is ignored, so two numbers are saved as one.**
- Input: `c`, `HW`, Tab, `30`, Shift-Down (`1b 5b 31 3b 32 42`), `1`, Enter.
- Right answer: HW has weight 30 and one drop, as a plain Down gives. NOTES.md says that a key that moves, Enter included, does the same with Shift or Ctrl held, and that Ctrl-J counts as Enter. The ticket behind that rule spoke only of the grid, but joined digits were its complaint.
- What it did: it saved a weight of 301 and no drops, with no message. Ctrl-Down does the same.
- Likewise `a`, `Quiz`, Tab, `10`, Ctrl-J, `8`, Enter saved a quiz out of 108 with no marks, where Ada should have 8 of 10. So did Ctrl-Enter and Shift-Enter, sent as `ESC [13;5u` and `ESC [13;2u`. And `s`, `Dee`, Ctrl-J, `Eve`, Ctrl-J, Enter added one student, `DeeEve`.

### For the owner to decide
Each of these was seen. They may be deliberate, but could hurt.
1. **`m` and `x` move down, but `l` and `d` don't,** and neither the help, README.md nor NOTES.md says so. `m`, then `d` to take it back, leaves Ada missing and erases Ben's 60. `m`, Enter, `7`, Enter skips Ben, and gives his 7 to Cy.
2. **Tab, Enter after correcting a name removes the student.** The hint says `Enter save  Tab next field`, but the next field is the Remove button, which asks nothing. Space presses it too: `S`, Down, ` Kim` removed Ada and her marks, and the letters after the space wiped the message that said so.
3. **In the last row, Enter stays put.** `1`, `2`, `3` and `4`, each with Enter, leave Cy with 4. Nothing warns that there was one mark too many.
4. **Typing `50l` on work that's already late makes it on time,** with no message. In a sheet, `50L` always means late.
5. **An older sheet can count a test twice.** Export, rename Test 1 to Midterm, and import that sheet. Test 1 comes back beside Midterm, and Ada falls to `60.00% D`. Moving it to another category does the same. The preview does call it a new assignment.
6. **A sheet's column for an assignment named `Letter` is left out without a word,** if it's headed by that name alone. README.md says that `Letter` is ignored, but the preview doesn't list it as skipped, even when the class has such an assignment.
7. **Lowering the points possible gives no warning of extra credit.** With Test 1 changed to be out of 10, all three have an A.
8. **An odd first character is dropped from typed points, and the rest is saved.** `−5` with a Unicode minus, and `７5` with a full-width 7, each saved 5.
9. **A pasted roster becomes one student.** Three lines pasted at `s`, and Enter, added `Dee Eve Fay`.
10. **Long letters hide the Dropped column at 80 columns.** That was in a class with one drop and a student named Alexandra Smith, under `Distinction 85, Merit 70, Pass 50, Fail 0`. Her dropped score was scrolled out of sight, so her row didn't show it at all.

### What else was tried
All of it was typed into the built program, and none showed a bug.
- 150 runs of 400 random keys and short actions, with forms, removals, imports and undo. Each was sent one at a time and in one burst. None panicked, and both ways left the same book.
- 3,000 marks typed ahead in a class of 150, then all undone and all redone. The file was right each time.
- 20 kills during a run of saves, after each of which the class opened and saved again. SIGTERM and SIGHUP, which lose only half-typed points, and points followed by `q` in a window that's behind the file.
- Files edited by hand to hold a third decimal, negative or huge points, or an unknown mark, which were all refused. A class in a folder that doesn't exist, and a slip that can't be written, which were both reported. Three names that compete for a slip's file.
- Sheets with lines that end in CR alone, stray quotes and terminal escapes. A list of 14 categories, and the order of 26 names with letters such as Ł, Đ and Æ.
- 2,000 students and 600 assignments: an entry took about 0.1 s, and previewing, importing and undoing 1,200,000 replaced marks took under a second each. Each assignment that was added kept about 14 MB more in memory.
