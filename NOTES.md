# Notes

## Open questions about the spec
None.

## Rules that must always hold
### Grades
1. Excused and ungraded work never counts as zero. Missing work does.
2. The scores that are dropped are the ones whose removal helps that student most, so a drop never lowers a grade.
3. A letter comes from the exact grade. Rounding never gives or takes one, and the percentage that's shown never disagrees with it.
4. A student who scores the "needed" average on each remaining assignment does reach the next letter.
5. A class average that's shown is the exact mean of the scores as they stand, rounded down. It never affects a student's grade, letter, dropped scores or needed average.

### Entering and saving
6. A mark stays with the student and the assignment that it was entered for.
7. Points that are typed before a move stay in the cell where they were typed. Digits that were erased, or left by a move, never join those that are typed next, on the grid or in a form.
8. Nothing that's typed in a form or an alert reaches the grid, unless it was first closed by a key that's meant to close it.
9. A change that the screen has accepted is in the file, and nothing that's in the file is overwritten unseen.
10. When another window's change appears, the cursor is on the same student and assignment, or the alert says that it has moved.

### Slips
11. An exported slip has one student's marks, as the file holds them, and nobody else's. A slip only gives an assignment's class average where at least two of that student's classmates have a score on it, and at least one of those is above zero after any penalty.
12. Without `--slips`, an export never replaces the slips of a class whose file is in another folder. A class that's opened through a link counts as being in the link's folder.
13. An export deletes nothing, and never reports plain success while an old slip is in that day's folder.

### Sheets
14. Exporting a sheet never replaces a file.
15. An import makes exactly the changes that its preview showed or counted, or none at all.
16. Importing a sheet that was just exported changes nothing, and in an empty class with the same categories it gives every student the same marks.

## Other rules
### Grades
- Within a category, points are added up, so a 100-point test counts ten times as much as a 10-point one.
- Weights are relative, and needn't add up to 100. A category in which nothing counts yet is left out, and one with a weight of 0 never affects the grade.
- A category's late penalty is a percentage of the points earned.
- A category may drop any number of scores, and the set that helps most is chosen as a whole. Missing work is a zero like any other, so it can be dropped. Drops apply from the start of term, to the scores so far. Between equal choices, the same marks always give the same one.
- The remaining work is every assignment in the book that the student has no points for, and that isn't missing or excused.
- The needed average supposes that the drops are chosen afresh and any late penalty is paid, and it's rounded up to a tenth of a percent. Uneven scores with that average can miss the letter, so the screen and the slip say that it's for each remaining assignment.
- A class average counts late work less its penalty, and extra credit in full. Excused and ungraded work is left out. Its category's weight doesn't matter, even if it's 0, and points that are still being typed don't count yet.
- The letters begin as A 90, B 80, C 70, D 60 and F 0. The lowest always begins at 0. Only the first word of a letter's name can begin with a number, since a later one looks like a lost comma. So `Level 4` has to be written `Level-4`.

### Entering marks
- Points and weights go up to 1,000,000, with two decimals, which keeps the arithmetic exact. Anything else is refused, and never rounded.
- Every move and command enters the typed points first, and does nothing more if they're refused. So `q` enters them, but Ctrl-C drops them.
- A key that would hide the warning of extra credit, such as `p` or `q`, only enters the points, and has to be pressed again.
- Work can be marked late before it's graded, and stays late when its points are entered. Points for missing work aren't late until it's marked so.
- Turning late on and off again leaves missing or excused work ungraded. Undo brings the mark back.
- Undo goes back to when the file was opened.

### Held keys
- On the grid, a key that moves, Enter included, does the same with Shift, Ctrl, Alt or Super held, except that Shift turns Tab around. In a form and in the list of categories, that goes for Enter, Tab, Up and Down.
- Up and Down scroll a slip, the help or a preview whatever is held, but only a plain Enter accepts an import.
- Ctrl-J counts as Ctrl-Enter and Ctrl-H as Backspace, since some terminals send them so.
- Backspace erases whatever is held. In a form, Alt-Backspace erases a word, and so does Ctrl-Backspace where the terminal sends it as a key of its own.
- On the grid, a digit, a letter or Delete with Alt does nothing, and leaves any typed points as they are.

### Names and the screen
- Two students, two categories or two assignments in one category can't share a name, whatever its case.
- Students are listed alphabetically, whatever their order in the file. An accented letter is sorted as the plain one, so Ø is among the Os.
- A category can only be removed when it's empty.
- Only the grid cuts names in the middle, and only those of students and assignments, in the Dropped column too. Half of the room goes on each side of the `…`. An odd column goes to the end, and so does one that a wide character leaves at the start.
- Where the top line is too narrow, the class's name is cut at its end with a `…`. The average is only cut once none of the name is left.

### Saving, and second windows
- A change that can't be saved is taken back, along with any points typed for it, with a message that only Esc closes.
- A window shows its old marks until an entry, an edit, an undo, a redo, an export or an import finds that the file has changed. That action then isn't carried out, and has to be asked for again. Undo starts again from the new version.
- The cursor follows another window's change by name, whatever its case. If just its student or its assignment is gone, it still follows the other, and keeps the lost one's row or column, or the last if there are fewer now. A name that's there twice, in a file that was edited by hand, counts as gone.
- A window won't overwrite a file that was damaged while it was open, so it doesn't save, export or import. Once the file is moved away, it can write its book again.
- If a save reached the file and then failed to sync, the same change can be made again. Any other finds the file changed, since that can't be told from another window's save.

### Exports
- If the class's file is opened through a link, its slips and sheets go beside the link, and are named after it.
- In the name of a slip, its folder or a sheet, a character that some systems don't allow becomes `_`.
- Exporting twice in a day replaces that day's slips.
- An old slip is any `.txt` file directly in that day's folder that this export didn't write. A `.TXT` file or a link counts too, and a folder doesn't. The warning names the first, in the order that students have, and counts the rest. If the folder can't be listed, the export warns of that instead.
- A folder or a link takes a sheet's name as a file does. A class with no students exports just its headings.
- A name, heading or letter that a spreadsheet would run as a formula, such as `=Ada` or `-Bo`, is exported with a `'` before it, which an import takes off.

### Imports
- Spaces around a sheet's path are ignored, and only an ordinary file is read. A refusal leaves the path in its form, to be tried again.
- A row of a sheet is numbered as a spreadsheet shows it, so empty rows count and line breaks inside quotes don't. A row of blank cells is empty, and the headings are in the first row that isn't.
- The last heading is the last that isn't blank. A column with a blank heading before that is skipped, and is named by its number.
- The exported form of a heading needs its `: ` and its ` /`, with a number after that. Without them, or if a new assignment couldn't have that name or those points, the column is skipped. A name alone only names an assignment that's in the book already.
- If a new assignment's heading begins with two categories, as `Tests: Oral: Unit 1 /10` may, it goes in the one with the longer name. An export puts a space before the colon where it means the shorter. A heading that fits two of the book's assignments is refused even in an exported sheet, until one is renamed.
- A sheet is refused if a student's name has a line break or a tab in it, or fits two students of a file that was edited by hand.
- The preview names every score in the sheet that's extra credit, even one that the book has already.
- After an import, the cursor is at the same row and column, which may now be another student's or assignment's.
