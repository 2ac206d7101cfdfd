
1567779875 39238 55 2 6074
