
1271582118 10931 26 2 4466
