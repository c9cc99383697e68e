# clashes
A Stet package for timetabling exams. It keeps a graph of the students that courses share.
