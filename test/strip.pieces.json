{"shapes":[{"pieces":[
{"outer":[[-180000000,"-26000000/3"],[180000000,"178000000/21"],[180000000,"283000000/21"],[2000000,5000000],[-180000000,"-11000000/3"]],"holes":[[[2000000,0],[2000000,1000000],[3000000,1000000]]]},
{"outer":[[-180000000,"178000000/21"],[-169000000,9000000],[-169000000,14000000],[-180000000,"283000000/21"]]},
{"outer":[[173000000,-9000000],[180000000,"-26000000/3"],[180000000,"-11000000/3"],[173000000,-4000000]]}
]}]}
