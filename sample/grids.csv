page,rows,columns
1,2,2
2,2,2
3,2,2
late,1,2
