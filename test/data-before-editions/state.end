
442384048 1864 8 2 1567
