{"coordinates": [[[1.7e2, -0.0000005, 0], [190.0000025, 0, 0], [190.0000015, 10.0000035, 0], [170, 10.00000350000000000001, 0.0]], [[185, 2], [185, 4], [187, 4], [185, 2]]], "type": "Polygon"}
