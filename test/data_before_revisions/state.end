
1013751503 13629 41 2 4820
