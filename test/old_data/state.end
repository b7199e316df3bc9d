
1403589419 7461 16 2 4243
