
1406590384 9640 16 2 5185
