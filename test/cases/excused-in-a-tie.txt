Item      Loss  Travel    Home  Card  Owner
camera  240.00  120.00  120.00  0.00   0.00
Total   240.00  120.00  120.00  0.00   0.00

Policy  Insurer    Pays  Limit left
Travel  Crown    120.00      880.00
Home    Acme     120.00   39,880.00
Card    Borough    0.00      500.00

Crown pays       120.00
Acme pays        120.00
Borough pays       0.00
The owner bears    0.00

Excused: Card would have paid 80.00.
