{"shapes": [{"polygons": [
  {"outer": [[-180000000,-90000000,"east"], [180000000,-90000000], [180000000,90000000,"west"], [-180000000,90000000]],
   "holes": [[[-150000000,-75000000], [140000000,-66000000], [20000000,-70000000], [-60000000,-63000000]]]}
]}]}
