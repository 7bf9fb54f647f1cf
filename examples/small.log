# SEQUENCE TIME EVENT
1 09:30:00 snapshot 4
  order b1 buy 100 300
  order b2 buy 99 500
  order s1 sell 102 200
  order s2 sell 103 400
2 09:30:01 add b3 buy 101 100
3 09:30:02.5 fill s1 sell 102 50
4 09:30:03 change b2 buy 98 450
# A buyer sweeps the sell orders.
5 09:30:05 fill s1 sell 102 150
6 09:30:05.002 fill s2 sell 103 350
7 09:30:05.2 cancel b3
8 09:30:05.6 add s3 sell 104 600
9 09:30:07 add b4 buy 102 250
# Messages 10 and 11 were lost.
12 09:30:08 fill b4 buy 102 100
13 09:30:10 snapshot 3
  order b1 buy 100 300
  order b4 buy 102 150
  order s3 sell 104 600
14 09:30:12 add s4 sell 103 200
