receipt,month,ward,house,amount
101,2083-08,3,7,260
102,2083-08,1,2,3070
103,2083-09,3,7,300
१०४,२०८३ पुस,३,२,५२०
105,2083-09,1,6,1572.50
