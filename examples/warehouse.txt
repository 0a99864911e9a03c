Item               Loss    Property       Goods  Equipment    Umbrella     Owner
building     900,000.00  799,000.00        0.00       0.00  101,000.00      0.00
stock        450,000.00        0.00  200,000.00       0.00  245,000.00  5,000.00
forklifts     80,000.00    1,000.00        0.00  50,000.00   29,000.00      0.00
sign           4,200.50        0.00        0.00       0.00        0.00  4,200.50
Total      1,434,200.50  800,000.00  200,000.00  50,000.00  375,000.00  9,200.50

Policy     Insurer        Pays    Limit left
Property   Acme     800,000.00          0.00
Goods      Borough  200,000.00          0.00
Equipment  Acme      50,000.00          0.00
Umbrella   Crown    375,000.00  1,625,000.00

Acme pays        850,000.00
Borough pays     200,000.00
Crown pays       375,000.00
The owner bears    9,200.50
