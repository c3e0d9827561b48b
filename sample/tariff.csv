from,minimum,above,rate
2083-07,100,20,8
2083-07,100,50,10.50
