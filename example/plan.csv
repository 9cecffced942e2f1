sensor,days,from,to,lux
east,Mon-Fri,09:00,17:00,30
west,Mon-Fri,09:00,17:00,150
vault,Mon-Sun,00:00,18:00,0
