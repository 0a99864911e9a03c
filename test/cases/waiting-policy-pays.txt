Item            Loss    Blanket   Property      Goods  Owner
building   90,000.00  30,000.00  60,000.00       0.00   0.00
stock      90,000.00  60,000.00       0.00  30,000.00   0.00
Total     180,000.00  90,000.00  60,000.00  30,000.00   0.00

Policy    Insurer       Pays  Limit left
Blanket   Acme     90,000.00        0.00
Property  Borough  60,000.00   30,000.00
Goods     Crown    30,000.00   60,000.00

Acme pays        90,000.00
Borough pays     60,000.00
Crown pays       30,000.00
The owner bears       0.00
