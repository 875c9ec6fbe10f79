
1846593888 16100 25 2 11534
