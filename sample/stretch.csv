time,switch,event,call,account,trunk
2027-01-06T13:00:00Z,lon,setup,c2,acme,east
2027-01-06T13:01:00Z,lon,setup,c3,acme,east
2027-01-06T13:02:00Z,man,hangup,c1,acme,east
