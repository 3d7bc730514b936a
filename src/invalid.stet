// What's wrong with a form or a sheet, in words for the teacher.
pub data Invalid { message: Text }
