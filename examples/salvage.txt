General average statement: Tern, voyage 3 (EUR)

Incident 1: Gale

Loss               Amount  Allowed  Not shared
flour (sacrifice)  200.00   150.00       50.00
Total              200.00   150.00       50.00

Property  Owner  Sound value  Damage  Made good  Contributes on  Contribution
Tern      Line      1,000.00  100.00     100.00        1,000.00        103.45
flour     Mill        500.00  200.00     150.00          450.00         46.55
Total               1,500.00  300.00     250.00        1,450.00        150.00

Party  Contributes on  Contribution  Allowed
Line         1,000.00        103.45        -
Mill           450.00         46.55   150.00
Total        1,450.00        150.00   150.00

Incident 2: Grounding

Loss                 Amount   Allowed  Not shared
Tern (sacrifice)     100.00    100.00           -
salvage (expense)  1,500.00  1,400.00      100.00
steel (accident)      50.00         -       50.00
Total              1,650.00  1,500.00      150.00

Property  Owner  Sound value  Damage  Made good  Contributes on  Contribution
Tern      Line      1,000.00  100.00     100.00        1,000.00        967.74
flour     Mill        500.00  200.00          -          300.00        290.32
steel     Forge       300.00   50.00          -          250.00        241.94
Total               1,800.00  350.00     100.00        1,550.00      1,500.00

Party   Contributes on  Contribution   Allowed
Line          1,000.00        967.74    100.00
Mill            300.00        290.32         -
Forge           250.00        241.94         -
Salvor               -             -  1,400.00
Total         1,550.00      1,500.00  1,500.00

Settlement

Party   Contribution   Allowed  Deposit      Pays  Receives
Line        1,071.19    100.00        -    971.19         -
Mill          336.87    150.00        -    186.87         -
Forge         241.94         -   300.00         -     58.06
Salvor             -  1,400.00        -         -  1,400.00
Total       1,650.00  1,650.00   300.00  1,158.06  1,458.06

Warning: Line contributes more than its property is worth.
