
4230412402 5784 17 2 4630
