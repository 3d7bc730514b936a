# Reviews

## 2027-01-06, at 03065bd
Two bugs, both in typing points on the grid. No wrong grade or class average was found.

The examples are on a screen of 80 by 24. "The small class" has Ada, Ben and Cy, with Test 1 and Test 2 out of 100 and ungraded, and the cursor on Ada's Test 1.

### Bugs
**1. Alt-Enter and Alt-Tab throw away the typed points, with no warning.**
- Input: in the small class, type `9`, Alt-Enter, `8`, Enter. Alt-Enter is the bytes `1b 0d`, as tmux sends for `M-Enter`.
- Right answer: Ada has 9 and Ben has 8. NOTES.md says that a key that moves, Enter included, does the same with Alt held, and that every move enters the typed points first. Rule 8 says that they stay in their cell.
- What it did: the cursor moved down as usual and Ben got 8, but Ada was left ungraded, with no message. A correction is lost in the same way: `3`, Alt-Enter over an 8 left the 8.
- Alt-Tab (`1b 09`) loses them too, and so does Alt-Down when it's sent as `1b 1b 5b 42`. tmux's `M-Down` works. After `9,5`, Alt-Enter moved on, where it should refuse the points and stay put.

**2. Where Backspace sends Ctrl-H, it doesn't erase typed points, so the wrong digit joins the right one.**
- Input: in the small class, type `7`, Backspace as the byte `08`, `8`, Enter. Some terminals send that byte for Backspace.
- Right answer: Ada has 8. Backspace as `7f` erases a digit, and `08` itself erases in the student form, where `Dex`, `08`, `e` adds Dee.
- What it did: the 7 stayed in the cell, and 78 was saved, giving `78.00% C`.

### For the owner to decide
Each of these was seen. They may be deliberate, but could hurt.
1. **After "Not saved", the cursor can be on another student.** One window is on Ben's Test 1, and a second adds Abe. In the first, `20`, Enter says "Press Esc, and then make the change again." Esc, `20`, Enter then replaces Ada's 45, since she's now in that row. The grid shows the move, but the message doesn't mention it. An import that adds a student moves the cursor likewise, as NOTES.md says.
2. **A slip's class average can still give marks away.** Ada has 90 of 100, and her two classmates are missing. Her slip says `class average 30.00%`, so both have zero. In a class of eight, her slip says `81.71%` before Eli's test out of 50 is graded and `80.00%` after, which gives his 34. With just one classmate's score the line has no average, though the ticket asks for one. That's the open question in NOTES.md.
3. **Late over missing work removes the zero.** With `M` and 90, each out of 100, Ada has `45.00% F`. `l` twice on the `M` leaves it ungraded, and she has `90.00% A`, with no message. An `L` in a sheet gives that grade too, though its preview lists the change.
4. **Two classes can still share a folder of slips without `--slips`.** `Math 7:1.json` and `Math 7_1.json` in one folder do. So do classes in two folders, opened in turn through one link that's pointed at each, despite rule 9. Each time, one Ada's 55% replaced the other's 95%, and it said `Wrote 1 slip`.
5. **If the class's file is deleted while it's open, `q` quits without writing it again.** After one alert that the file is gone, `p` succeeded and `q` said nothing, leaving no file.
6. **Some input on the grid is ignored without a word.** A pasted `85` enters nothing. Nor do `M` and `EX`, typed as the grid shows them. Enter then moves on, and the work stays ungraded.
7. **Turkish capitals don't match.** A sheet's `IŞIK` is previewed as a new student beside `Işık`, though case shouldn't matter.

Two limits that the owner has already accepted are as described. Classes of one name that share `--slips` replace each other's slips. And uneven scores can miss the letter: with 7 of 10, Ada needs `81.0% for B`, but 10 of 10 and 62 of 100 give her `65.83% D`.

### What else was tried
All of it was typed into the built program, and none showed a bug.
- Grades, needed averages and class averages on 227 slips from 60 random classes, against a separate model that uses exact fractions and tries every set of drops. They had ties, weights of 0, penalties of 100%, extra credit, and points possible from 0.01 to 1,000,000.
- The top line after entries, undo, a changed penalty or points possible, and a moved assignment. Screens down to 1 by 1, wide characters, and scrolling a long slip and preview.
- 42 odd names, for both students and assignments, with formulas, quotes, slashes, `..` and 300 bytes. Each student got a slip, and the sheet imported as no change and rebuilt the class. Also 24 odd or faulty sheets, odd paths to the class, and time zones.
- Two windows, with a change during a form, a preview or a quit. A file that was cut short, empty or reached through a link, and a slip that was a link to the class's file.
- 2,000 students and 600 assignments, on a screen of 160 by 50. All graded, with 10 drops, `p` took 1 s and a move about 15 ms. With 100 ungraded and 100 drops, they took 7 s and about 180 ms.
