
2184213496 1 

1537450495 15 {"received":["2027-01-08T06:59:49.906579Z",{"type":"client","id":"ana","name":"Ana","country":"DE","address":"Weg 1"}]}

3415681545 150 {"received":["2027-01-08T06:59:49.906819Z",{"type":"weigh","parcel":"a","client":"ana","bench":"1","photo":"p.jpg","description":"toys","grams":500,"cm":[10,10,10],"goods":{}}]}

3302843437 344 {"notified":["a","2095-06-20T06:59:49.906961Z"]}

734662518 409 {"received":["2027-01-08T06:59:49.907448Z",{"type":"weigh","parcel":"a","client":"ana","bench":"1","photo":"p.jpg","description":"toys","grams":500,"cm":[10,10,10],"goods":{}}]}

610097013 602 {"received":["2027-01-08T06:59:49.907613Z",{"type":"weigh","parcel":"b","client":"ana","bench":"1","photo":"p.jpg","description":"toys","grams":500,"cm":[10,10,10],"goods":{}}]}

500765559 795 {"notified":["b","2095-06-20T06:59:49.907679Z"]}

3516752719 859 {"received":["2027-01-08T06:59:49.908074Z",{"type":"weigh","parcel":"b","client":"ana","bench":"1","photo":"p.jpg","description":"toys","grams":9000,"cm":[10,10,10],"goods":{}}]}

1507100245 1054 {"notified":["b","2095-06-20T06:59:49.908155Z"]}

612535053 1120 {"received":["2027-01-08T06:59:49.908741Z",{"type":"weigh","parcel":"b","client":"ana","bench":"1","photo":"p.jpg","description":"toys","grams":9000,"cm":[10,10,10],"goods":{}}]}

2060281134 1315 {"received":["2027-01-08T06:59:49.908886Z",{"type":"weigh","parcel":"c","client":"ana","bench":"1","photo":"p.jpg","description":"toys","grams":500,"cm":[10,10,10],"goods":{}}]}

249256130 1510 {"notified":["c","2095-06-20T06:59:49.908965Z"]}

1659586664 1575 {"received":["2027-01-08T06:59:49.909312Z",{"type":"weigh","parcel":"c","client":"ana","bench":"1","photo":"q.jpg","description":"toys","grams":500,"cm":[10,10,10],"goods":{}}]}

2636068310 1770 {"notified":["c","2095-06-20T06:59:49.909377Z"]}

3299081435 1836 {"received":["2027-01-08T06:59:49.909761Z",{"type":"weigh","parcel":"c","client":"ana","bench":"1","photo":"p.jpg","description":"toys","grams":500,"cm":[10,10,10],"goods":{}}]}

2383391488 2031 {"notified":["c","2095-06-20T06:59:49.909821Z"]}

4141489283 =2097
