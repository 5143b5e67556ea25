
1550587421 26295 44 2 5552
