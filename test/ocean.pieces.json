{"shapes": [
  {
    "pieces": [
      {"polygon":1,"outer":[[-180000000,"-498000000/7"],[-150000000,-75000000],[-60000000,-63000000],[20000000,-70000000],[140000000,-66000000],[180000000,"-498000000/7"],[180000000,90000000],[-180000000,90000000]],"holes":[]}
    ],
    "bbox": {"west":-180000000,"south":-75000000,"east":180000000,"north":90000000},
    "area": "57025000000000000",
    "explanation": [
      "Polygon 1: in hole 1, the edge from 150°W 75°S to 140°E 66°S goes 70° west, but a flat map would draw it going 290° east. It is cut at the seam, at latitude -498000000/7 (in millionths) on both sides.",
      "Polygon 1: hole 1 goes round the world, and cuts out the south pole.",
      "Polygon 1: the outer ring runs all along both poles, which are inside.",
      "Polygon 1: it is drawn as 1 piece, with 0 holes.",
      "The narrowest box goes right round the world, from 75°S to 90°N.",
      "The grid area is exactly 57025000000000000 square millionths of a degree, before and after splitting."
    ]
  }
]}
