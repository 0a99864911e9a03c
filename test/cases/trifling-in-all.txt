Item     Loss    Shop   Front  Money  Owner
door   120.00   60.00   60.00   0.00   0.00
sign   120.00   60.00   60.00   0.00   0.00
till   150.00  150.00    0.00   0.00   0.00
Total  390.00  270.00  120.00   0.00   0.00

Policy  Insurer    Pays  Limit left
Shop    Acme     270.00   49,730.00
Front   Borough  120.00    4,880.00
Money   Borough    0.00    5,000.00

Acme pays        270.00
Borough pays     120.00
The owner bears    0.00

Excused: Money would have paid 75.00.
