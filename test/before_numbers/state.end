
753634482 14318 34 2 5068
