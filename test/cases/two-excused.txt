Item       Loss  Goods  Property  Transit  Owner
stock  1,000.00   0.00  1,000.00     0.00   0.00
Total  1,000.00   0.00  1,000.00     0.00   0.00

Policy    Insurer      Pays  Limit left
Goods     Borough      0.00    6,000.00
Property  Acme     1,000.00   89,000.00
Transit   Crown        0.00    4,000.00

Borough pays         0.00
Acme pays        1,000.00
Crown pays           0.00
The owner bears      0.00

Excused: Goods would have paid 62.50.
Excused: Transit would have paid 40.00.
