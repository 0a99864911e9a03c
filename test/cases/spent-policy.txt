Item            Loss     Blanket  Buildings       Plant      Goods  Spent  Owner
annex      40,000.00        0.00  40,000.00        0.00       0.00   0.00   0.00
machines  200,000.00   20,000.00       0.00  180,000.00       0.00   0.00   0.00
stock     200,000.00  160,000.00       0.00        0.00  40,000.00   0.00   0.00
works      40,000.00        0.00  40,000.00        0.00       0.00   0.00   0.00
Total     480,000.00  180,000.00  80,000.00  180,000.00  40,000.00   0.00   0.00

Policy     Insurer        Pays  Limit left
Blanket    Acme     180,000.00        0.00
Buildings  Borough   80,000.00  420,000.00
Plant      Crown    180,000.00  320,000.00
Goods      Delta     40,000.00        0.00
Spent      Eagle          0.00        0.00

Acme pays        180,000.00
Borough pays      80,000.00
Crown pays       180,000.00
Delta pays        40,000.00
Eagle pays             0.00
The owner bears        0.00
