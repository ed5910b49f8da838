
2164975296 2917 8 2 2028
