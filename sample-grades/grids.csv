page,rows,columns,section
1,1,2,Grade 9
2,1,2,Grade 9
3,1,2,Grade 10
4,2,2,Grade 10
late,1,2,
