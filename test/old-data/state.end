
2391068103 3070 13 2 2199
