
2052964957 34755 43 2 6235
