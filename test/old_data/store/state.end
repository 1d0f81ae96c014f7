
3831632107 11725 19 2 5490
