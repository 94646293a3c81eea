# Twill diamonds on twelve shafts, with a border on each side.
threading: 11 12 x4
threading: 1 2 3 4 5 6 7 8 9 10 x4
threading: 1
threading: 12 11 x4

tieup: 1+2+3+9+10+11 2+3+4+8+9+10+12 3+4+5+7+8+9+12 4+5+6+7+8+12 1+5+6+7+11 1+2+6+10+11

treadling: 1 2 3 4 5 6 5 4 3 2
treadling: 1
