
392891403 26235 40 2 5253
