order,line,postal_code,city
1001,1,10115,Berlin
1001,2,10115,Berlin
1002,1,80331,Munich
1003,1,10117,Berlin
1003,2,10117,Berlin
1004,1,10115,Berlin
