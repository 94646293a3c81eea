# Summer and winter, in six blocks.
threading: 1 3 2 3 1 4 2 4 1 5 2 5 1 6 2 6 1 7 2 7 1 8 2 8
liftplan: 1+2 1+3+4 3+4+5+6+7+8 2+3+4
liftplan: 1+2 1+4+5 3+4+5+6+7+8 2+4+5
liftplan: 1+2 1+5+6 3+4+5+6+7+8 2+5+6
liftplan: 1+2 1+6+7 3+4+5+6+7+8 2+6+7
liftplan: 1+2 1+7+8 3+4+5+6+7+8 2+7+8
liftplan: 1+2 1+3+8 3+4+5+6+7+8 2+3+8
