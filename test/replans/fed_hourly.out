Mid-window         Dough  Yeast   pH  Proof  Gas
Sat 07:07   mix      28C     6%  5.4     0%   0%
Sat 08:00            26C     9%  5.3     3%   4%
Sat 09:00            25C    12%  5.2     7%   9%  #
Sat 10:00            24C    15%  5.1    12%  16%  ###
Sat 11:00            23C    19%  5.0    17%  23%  ####
Sat 12:00            22C    23%  4.9    24%  32%  ######
Sat 13:00            22C    28%  4.8    32%  41%  ########
Sat 13:22   shape    22C    30%  4.8    35%  45%  #########
Sat 14:00            22C    33%  4.7    41%  30%  ######
Sat 15:00            22C    38%  4.6    51%  43%  ########
Sat 16:00            22C    44%  4.5    63%  58%  ###########
Sat 16:22   oven     22C    46%  4.5    68%  63%  ############
