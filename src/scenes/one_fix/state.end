
2699500572 9661 21 2 5379
