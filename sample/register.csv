ward,house,name,digits,max,opened,reading
3,7,सीता राई,4,100,2083-06,9880
3,2,Pemba Sherpa,4,80,2083-06,1200
3,5,हरि गुरुङ,4,100,2083-06,4460
3,9,Maya Tamang,4,100,2083-06,3050
1,2,Gopal's mill,5,400,2083-06,20100
1,4,धन बहादुर मगर,4,60,2083-06,710
1,6,Health post,4,150,2083-06,6300
