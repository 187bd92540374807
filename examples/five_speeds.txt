90000 20000 25000 30000 22000
