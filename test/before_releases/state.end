
2577049037 64094 96 2 5552
