serial,100,1000,10000
W-01,86.0,88.0,87.0
W-02,86.1,88.2,86.9
W-03,86.2,87.9,87.1
W-04,85.9,88.1,87.2
W-05,87.5,89.4,88.3
W-06,87.4,89.6,88.4
W-07,87.6,89.5,88.2
W-08,87.3,89.3,88.5
W-09,84.0,86.5,85.0
