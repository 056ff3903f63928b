
781712986 24812 35 2 6209
