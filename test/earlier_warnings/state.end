
2152783286 19936 10 3 18421
