{"shapes": [
  {"name": "Pacific, with three holes", "polygons": [
    {"outer": [[-130000000,-25000000], [-120000000,20000000], [140000000,30000000], [150000000,-20000000]],
     "holes": [
       [[-170000000,0], [170000000,-10000000], [165000000,12000000]],
       [[-150000000,-5000000], [-140000000,10000000], [-135000000,-5000000]],
       [[150000000,15000000], [155000000,22000000], [160000000,15000000]]
     ]}
  ]},
  {"name": "Southern cap", "polygons": [
    {"outer": [[-150000000,-75000000], [140000000,-66000000], [20000000,-70000000], [-60000000,-63000000]],
     "pole": "south"}
  ]},
  {"name": "Northern band", "polygons": [
    {"outer": [[0,70000000,"east"]], "holes": [[[0,78000000,"west"]]], "pole": "north"}
  ]},
  {"name": "Half the world wide", "polygons": [
    {"outer": [[-90000000,40000000], [-90000000,50000000,"west"], [90000000,50000000], [90000000,40000000,"east"]]}
  ]},
  {"name": "Neighbors at the seam", "polygons": [
    {"outer": [[170000000,-45000000], [180000000,-50000000], [180000000,-40000000]]},
    {"outer": [[-180000000,-50000000], [-170000000,-45000000], [-180000000,-40000000]]}
  ]}
]}
