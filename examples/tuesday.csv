serial,100,1000,10000
W-10,84.3,87.3,85.2
W-11,86.0,88.1,87.0
W-12,86.8,88.8,87.7
