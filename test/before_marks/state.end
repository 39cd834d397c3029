
1369976613 3458 6 2 3132
