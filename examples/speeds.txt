9500 10500 59500 11500 8300 34200
9100 9600 8100 9600 9200 29400
82400 10100 11200 9500 8500 34500
8000 11600 9900 11200 10700 32100
9400 57400 12000 11300 11000 26700
46000 12000 9700 10700 10000 27600
8600 9400 11700 9500 9100 218700
8500 9800 60000 10000 10600 35700
8400 9200 9800 10400 9000 24000
10900 10300 58000 10700 34800 27000
8900 11400 9500 8200 11300 31800
9200 9500 77700 10800 10700 33300
8200 9500 9400 9600 8300 30000
11600 8200 8500 11600 9000 33000
10000 11300 9700 10500 8400 29100
73600 8800 9700 8300 12000 33000
10400 8000 54000 8700 10400 172500
9000 10100 11500 11000 43200 283200
9600 35200 11300 9900 67200 32700
9900 11100 42000 11900 10300 32100
54000 12000 11000 11500 9000 26700
10100 8000 8000 8700 11100 35400
