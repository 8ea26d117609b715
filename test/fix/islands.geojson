{"type":"MultiPolygon","coordinates":[[[[-100,0],[-80,0],[-80,5],[-100,0]]],[],[[[81,-3],[100,0],[100,4],[81,-3]]]]}
