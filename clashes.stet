// A graph of the students that courses share, for timetabling exams.

pub module
