# A point twill, written for eight shafts.
threading: 1 2 3 4 5 6 7 8 7 6 5 4 3 2 1
tieup: 1+2+5+6 2+3+6+7 3+4+7+8 1+4+5+8
treadling: 1 2 3 4
