joint,min,max
j1,-170,170
j2,-90,110
j3,-70,200
j4,-190,190
j5,-120,120
j6,-360,360
