account  trunk  ceiling  peak  admitted  rejected  trunk full  account full  both full  still up
acme     (all)        3     3         4         4           1             2          1         1
acme     east         2     2         2         3           1             1          1         0
acme     west         2     2         2         1           0             1          0         1
bolt     (all)        4     1         2         0           0             0          0         1
bolt     main         2     1         2         0           0             0          0         1

Calls that never hung up: 2
call  account  trunk  switch  set up at
c4    acme     west   man     2027-01-06T09:03:00.000Z
c10   bolt     main   gla     2027-01-06T09:31:00.000Z

Switches: 3
Records: 18
setups admitted                   6
setups rejected                   4
setups that were repeats          1
hangups that released a call      3
hangups at or before their setup  1
hangups that were duplicates      1
hangups of a rejected call        1
hangups with no setup in the log  1
