
1279989029 5380 8 2 3373
