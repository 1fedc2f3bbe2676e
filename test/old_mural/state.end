
1546066031 21195 6 2 8041
