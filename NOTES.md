# Notes

## Open questions about the spec
- **What does late work cost?** The spec names the mark but no penalty. Each category has one, as a percentage of the points earned, and it's 0 until the teacher sets it.
- **What if more than one score may be dropped?** The spec only describes one. A category may drop any number, and the set that helps most is chosen as a whole.
- **Can missing work be dropped?** It's a zero like any other, so it can.
- **What is "the remaining work"?** It's every assignment in the book that the student has no points for, and that isn't missing or excused. Work that hasn't been added yet isn't counted.

## Rules that must always hold
1. Excused and ungraded work never counts as zero. Missing work does.
2. The scores that are dropped are the ones whose removal helps that student most, so a drop never lowers a grade.
3. A letter comes from the exact grade. Rounding never gives or takes one, and the percentage that's shown never disagrees with it.
4. A student who scores the "needed" average on each remaining assignment does reach the next letter.
5. A mark stays with the student and the assignment that it was entered for.
6. A change that the screen has accepted is in the file, and nothing that's in the file is overwritten unseen.
7. A slip has one student's marks, and nobody else's.
