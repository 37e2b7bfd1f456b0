
1545646767 2770 5 3 2498
