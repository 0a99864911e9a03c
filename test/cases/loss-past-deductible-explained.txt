Item            Loss    Property  Goods  Umbrella      Owner
building  100,000.00  100,000.00   0.00      0.00       0.00
stock      50,000.01        0.00   0.01      0.00  50,000.00
Total     150,000.01  100,000.00   0.01      0.00  50,000.00

Policy    Insurer        Pays    Limit left
Property  Acme     100,000.00    100,000.00
Goods     Borough        0.01    199,999.99
Umbrella  Eagle          0.00  1,000,000.00

Acme pays        100,000.00
Borough pays           0.01
Eagle pays             0.00
The owner bears   50,000.00

Item   Why the owner bears it     Amount
stock  deductible of Goods     50,000.00

Policy          Loss  Starting point  Deductible  Over sublimits  Over limit       Alone  Paid by others        Pays
Property  100,000.00            0.00        0.00            0.00        0.00  100,000.00            0.00  100,000.00
Goods      50,000.01            0.00   50,000.00            0.00        0.00        0.01            0.00        0.01
Umbrella  150,000.01      100,000.00        0.00            0.00        0.00   50,000.01       50,000.01        0.00

Item      Policy    Ahead of it  Used up        Weight        Pays
building  Property  -            -          200,000.00  100,000.00
building  Umbrella  Property     -        1,000,000.00        0.00
stock     Goods     -            -          200,000.00        0.01
stock     Umbrella  Goods        -        1,000,000.00        0.00
