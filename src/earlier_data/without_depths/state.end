
2125861254 19867 28 2 5629
