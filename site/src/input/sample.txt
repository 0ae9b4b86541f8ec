North Cape: 22,70 48,72 44,54 32,52 18,46 10,50 4,60 9,62 14,55 17,56 13,66
Alder Hills: 48,72 74,69 78,50 60,56 44,54
High Moor: 74,69 98,66 100,44 91,46 90,44.6 88,45 87.6,47 78,50
Saltmarsh: 18,46 32,52 44,54 50,40 36,36 28,37 24,42
Kingsford: 44,54 60,56 64,40 50,40
Millbrook: 60,56 78,50 80,30 78,34 76,35 72.5,31 71,32 74,37 72,38 68,33.5 67,35 70,39 68,41 64,40
Eastfold: 78,50 87.6,47 88,45 90,44.6 91,46 100,44 97,22 80,30
Harborside: 36,36 50,40 44,22 24,26 30,32
Oxbow: 50,40 64,40 68,41 70,39 67,35 68,33.5 72,38 74,37 71,32 72.5,31 76,35 78,34 80,30 62,22 44,22
Fenwick: 80,30 97,22 90,4 68,2 62,22 80,30 84,9 88,10 89,15 86,14 84,9
Southdown: 44,22 62,22 68,2 48,6
Gull Point: 24,26 44,22 48,6 30,8 20,6 10,12 8,22 10,22 13,14 22,13
The Skerries: 3,33 9,30 16,31 17,36 11,40 5,38 3,33 20,31 23,31 22,34 20,31 1,26 3,25 4,27 2,28 1,26
Old Mint: 88.7,45.4 89.6,45.3 89.8,46.1 88.9,46.3
St. Agnes: 47.9,8.7 48.7,8.6 48.8,9.5 47.8,9.6
