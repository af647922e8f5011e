
57205472 8554 15 2 5463
