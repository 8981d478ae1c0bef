
451790761 7394 18 2 4277
