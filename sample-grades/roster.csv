id,last_name,first_name,photo,section
1,Abara,Chidi,photos/1.jpg,Grade 9
2,Cho,Min,photos/2.jpg,Grade 9
3,Evans,Ruth,photos/3.jpg,Grade 9
4,Haddad,Omar,photos/4.jpg,Grade 9
5,Ito,Ann,photos/5.jpg,Grade 9
6,Bell,Jo,photos/6.jpg,Grade 10
7,Kowalski,Ewa,photos/7.jpg,Grade 10
8,Nguyen,Bao,photos/8.jpg,Grade 10
