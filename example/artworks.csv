artwork,sensor,from,to,budget_lux_hours,worst_case_lux
Harbor watercolor,east,2027-01-04T09:00:00Z,2027-01-04T17:00:00Z,1000,200
Silk robe,west,2027-01-04T09:00:00Z,2027-01-04T17:00:00Z,1000,150
City map,vault,2027-01-04,2027-01-04,1500,50
