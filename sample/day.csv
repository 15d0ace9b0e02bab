time,switch,event,call,account,trunk
2027-01-06T09:00:00Z,lon,setup,c1,acme,east
2027-01-06T09:01:00Z,lon,setup,c2,acme,east
2027-01-06T09:02:00Z,lon,setup,c3,acme,east
2027-01-06T09:04:00Z,lon,hangup,c3,,
2027-01-06T09:06:00Z,lon,setup,c6,acme,east
2027-01-06T09:10:00Z,lon,hangup,c1,,
2027-01-06T09:10:01Z,lon,hangup,c1,,
2027-01-06T09:03:00Z,man,setup,c4,acme,west
2027-01-06T09:05:00Z,man,setup,c5,acme,west
2027-01-06T09:10:00Z,man,setup,c7,acme,west
2027-01-06T09:11:00Z,man,setup,c8,acme,east
2027-01-06T09:20:00Z,man,hangup,c2,,
2027-01-06T09:21:00Z,man,hangup,c7,,
2027-01-06T00:00:07Z,gla,hangup,c0,,
2027-01-06T09:29:59Z,gla,hangup,c9,,
2027-01-06T09:30:00Z,gla,setup,c9,bolt,main
2027-01-06T09:31:00Z,gla,setup,c10,bolt,main
2027-01-06T09:31:02Z,gla,setup,c10,bolt,main
