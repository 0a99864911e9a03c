Item            Loss    Property  Goods   Umbrella  Owner
building  100,000.00  100,000.00   0.00       0.00   0.00
stock      50,000.00        0.00   0.00  50,000.00   0.00
Total     150,000.00  100,000.00   0.00  50,000.00   0.00

Policy    Insurer        Pays  Limit left
Property  Acme     100,000.00  100,000.00
Goods     Borough        0.00  200,000.00
Umbrella  Eagle     50,000.00  950,000.00

Acme pays        100,000.00
Borough pays           0.00
Eagle pays        50,000.00
The owner bears        0.00
