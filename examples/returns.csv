name,amount,condition,shelf_full,declines
lamp,25.00,fit,false,0
teapot,18.50,damaged,false,0
boots,89.99,fit,false,2
sofa,640.00,fit,true,0
radio,45.00,fit,false,3
