
628367884 3703 7 3 3348
