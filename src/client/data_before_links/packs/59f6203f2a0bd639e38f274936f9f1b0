notes