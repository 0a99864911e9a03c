Item              Loss       Blanket  Quake  Umbrella      Owner
building  1,000,000.00    974,999.84   0.16      0.00  25,000.00
stock     1,000,000.00    975,000.00   0.00      0.00  25,000.00
Total     2,000,000.00  1,949,999.84   0.16      0.00  50,000.00

Policy    Insurer          Pays    Limit left
Blanket   Acme     1,949,999.84  3,050,000.16
Quake     Borough          0.16          0.84
Umbrella  Eagle            0.00  1,000,000.00

Acme pays        1,949,999.84
Borough pays             0.16
Eagle pays               0.00
The owner bears     50,000.00
