name,amount,condition,shelf_full,declines,gift,takes_credit,credit_limit,cancel_after
lamp,25.00,fit,false,0,0.00,false,0.00,
teapot,18.50,damaged,false,0,0.00,false,0.00,
boots,89.99,fit,false,2,20.00,false,100.00,
sofa,640.00,fit,true,3,0.00,true,1000.00,
radio,45.00,fit,false,3,0.00,false,0.00,
scarf,30.00,fit,false,0,30.00,false,10.00,
kettle,32.00,fit,false,0,0.00,false,0.00,15
