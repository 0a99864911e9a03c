Item         Loss         C1         B1         A1         X2         Y2         Z2  Owner
crane   60,000.00  10,000.00  30,000.00  20,000.00       0.00       0.00       0.00   0.00
hoist   90,000.00       0.00       0.00       0.00  15,000.00  30,000.00  45,000.00   0.00
Total  150,000.00  10,000.00  30,000.00  20,000.00  15,000.00  30,000.00  45,000.00   0.00

Policy  Insurer       Pays  Limit left
C1      Crown    10,000.00   90,000.00
B1      Borough  30,000.00        0.00
A1      Acme     20,000.00        0.00
X2      Acme     15,000.00   85,000.00
Y2      Borough  30,000.00  170,000.00
Z2      Crown    45,000.00  255,000.00

Crown pays       55,000.00
Borough pays     60,000.00
Acme pays        35,000.00
The owner bears       0.00

Policy       Loss  Starting point  Deductible  Over sublimits  Over limit      Alone  Paid by others       Pays
C1      60,000.00            0.00        0.00            0.00        0.00  60,000.00       50,000.00  10,000.00
B1      60,000.00            0.00        0.00            0.00   30,000.00  30,000.00            0.00  30,000.00
A1      60,000.00            0.00        0.00            0.00   40,000.00  20,000.00            0.00  20,000.00
X2      90,000.00            0.00        0.00            0.00        0.00  90,000.00       75,000.00  15,000.00
Y2      90,000.00            0.00        0.00            0.00        0.00  90,000.00       60,000.00  30,000.00
Z2      90,000.00            0.00        0.00            0.00        0.00  90,000.00       45,000.00  45,000.00

Item   Policy  Ahead of it  Used up      Weight       Pays
crane  C1      B1, A1       -        100,000.00  10,000.00
crane  B1      A1           limit     30,000.00  30,000.00
crane  A1      -            limit     20,000.00  20,000.00
hoist  X2      -            -        100,000.00  15,000.00
hoist  Y2      -            -        200,000.00  30,000.00
hoist  Z2      -            -        300,000.00  45,000.00
