
1955783406 1802 8 2 1486
