Item     Loss  annex  Works  Owner
window  60.00  60.00   0.00   0.00
Total   60.00  60.00   0.00   0.00

Policy  Insurer   Pays  Limit left
annex   Acme     60.00    4,940.00
Works   Borough   0.00    5,000.00

Acme pays        60.00
Borough pays      0.00
The owner bears   0.00

Excused: Works would have paid 30.00.
