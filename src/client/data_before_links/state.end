
2598298151 6783 19 2 4390
