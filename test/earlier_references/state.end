
3756401536 15473 18 2 12299
