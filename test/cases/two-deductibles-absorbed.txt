Item            Loss       First      Second  Owner
building  100,000.00   45,000.00   55,000.00   0.00
stock     100,000.00   55,000.00   45,000.00   0.00
Total     200,000.00  100,000.00  100,000.00   0.00

Policy  Insurer        Pays  Limit left
First   Acme     100,000.00  900,000.00
Second  Borough  100,000.00  900,000.00

Acme pays        100,000.00
Borough pays     100,000.00
The owner bears        0.00
