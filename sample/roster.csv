id,last_name,first_name,photo
101,Abara,Chidi,photos/101.jpg
102,Álvarez,Inés,photos/102.jpg
103,Cho,Min,photos/103.jpg
104,de la Cruz,Leo,photos/104.jpg
105,Evans,Ruth,photos/105.jpg
106,Haddad,Omar,photos/106.jpg
107,Ito,Ann,photos/107.jpg
108,Kowalski,Ewa,photos/108.jpg
109,Nguyen,Bao,photos/109.jpg
110,O'Brien,Pat,photos/110.jpg
