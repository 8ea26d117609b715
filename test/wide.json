{"shapes":[
{"name":"Wide box","polygons":[{"outer":[[-100000000,0,"east"],[100000000,0],[100000000,10000000,"west"],[-100000000,10000000]]}]},
{"name":"Arctic","polygons":[{"outer":[[0,66000000],[120000000,66000000],[-120000000,66000000]]}]},
{"name":"Sloping, with a wide hole","polygons":[{"outer":[[-110000000,0,"east"],[100000000,10000000],[100000000,40000000],[0,50000000],[-110000000,40000000]],"holes":[[[-90000000,20000000,"east"],[90000000,20000000],[0,30000000]]]}]}
]}
