Item               Loss    Property       Goods  Equipment    Umbrella     Owner
building     900,000.00  799,000.00        0.00       0.00  101,000.00      0.00
stock        450,000.00        0.00  200,000.00       0.00  245,000.00  5,000.00
forklifts     80,000.00    1,000.00        0.00  50,000.00   29,000.00      0.00
sign           4,200.50        0.00        0.00       0.00        0.00  4,200.50
Total      1,434,200.50  800,000.00  200,000.00  50,000.00  375,000.00  9,200.50

Policy     Insurer        Pays    Limit left
Property   Acme     800,000.00          0.00
Goods      Borough  200,000.00          0.00
Equipment  Acme      50,000.00          0.00
Umbrella   Crown    375,000.00  1,625,000.00

Acme pays        850,000.00
Borough pays     200,000.00
Crown pays       375,000.00
The owner bears    9,200.50

Item   Why the owner bears it    Amount
stock  deductible of Goods     5,000.00
sign   not covered             4,200.50

Policy             Loss  Starting point  Deductible  Over sublimits  Over limit       Alone  Paid by others        Pays
Property   1,430,000.00            0.00   10,000.00      240,000.00  380,000.00  800,000.00            0.00  800,000.00
Goods        450,000.00            0.00    5,000.00            0.00  245,000.00  200,000.00            0.00  200,000.00
Equipment     80,000.00            0.00    1,000.00            0.00   29,000.00   50,000.00            0.00   50,000.00
Umbrella   1,430,000.00    1,000,000.00        0.00            0.00        0.00  430,000.00       55,000.00  375,000.00

Item       Policy     Ahead of it          Used up        Weight        Pays
building   Property   -                    limit      800,000.00  799,000.00
building   Umbrella   Property             -        2,000,000.00  101,000.00
stock      Property   -                    limit      200,000.00        0.00
stock      Goods      Property             limit      200,000.00  200,000.00
stock      Umbrella   Property, Goods      -        2,000,000.00  245,000.00
forklifts  Property   -                    limit      800,000.00    1,000.00
forklifts  Equipment  -                    limit       50,000.00   50,000.00
forklifts  Umbrella   Property, Equipment  -        2,000,000.00   29,000.00
