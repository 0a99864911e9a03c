Item               Loss     Blanket     Small    Umbrella  Owner
north-shed   100,000.00        0.00    500.00   99,500.00   0.00
north-stock  100,000.00  100,000.00      0.00        0.00   0.00
south-stock  100,000.00        0.00    500.00   99,500.00   0.00
Total        300,000.00  100,000.00  1,000.00  199,000.00   0.00

Policy    Insurer        Pays  Limit left
Blanket   Acme     100,000.00  400,000.00
Small     Borough    1,000.00        0.00
Umbrella  Eagle    199,000.00  801,000.00

Acme pays        100,000.00
Borough pays       1,000.00
Eagle pays       199,000.00
The owner bears        0.00
