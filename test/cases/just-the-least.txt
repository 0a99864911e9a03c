Item      Loss    Shop   Glass  Umbrella  Owner
window  200.00  100.00  100.00      0.00   0.00
Total   200.00  100.00  100.00      0.00   0.00

Policy    Insurer    Pays    Limit left
Shop      Acme     100.00     49,900.00
Glass     Borough  100.00      1,900.00
Umbrella  Crown      0.00  1,000,000.00

Acme pays        100.00
Borough pays     100.00
Crown pays         0.00
The owner bears    0.00
