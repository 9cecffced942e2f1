time,sensor,lux
2027-01-04T08:30:00Z,east,40
2027-01-04T10:00:00Z,east,50
2027-01-04T11:30:00Z,east,55.5
2027-01-04T11:30:00Z,east,48
2027-01-04T14:00:00Z,east,50
2027-01-04T15:10:00Z,east,45
2027-01-04T09:00:00Z,west,30
2027-01-04T10:00:00Z,west,160
