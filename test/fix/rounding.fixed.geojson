{"coordinates":[[[[-180,0],[-169.999998,0],[-169.999998,10.000004],[-180,10.000004],[-180,0]],[[-175,2],[-175,4],[-173,4],[-175,2]]],[[[170,0],[180,0],[180,10.000004],[170,10.000004],[170,0]]]],"type":"MultiPolygon","bbox":[170,0,-169.999998,10.000004]}
