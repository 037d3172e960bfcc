
2184213496 1 

3111757857 15 {"received":["2027-01-08T06:59:50.898728Z",{"type":"client","id":"ana","name":"Ana","country":"DE","address":"Weg 1"}]}

1945798617 150 {"received":["2027-01-08T06:59:50.899020Z",{"type":"client","id":"bo","name":"Bo","country":"DE","address":"Weg 1"}]}

1443714631 284 {"received":["2027-01-08T06:59:50.899243Z",{"type":"weigh","parcel":"a","client":"ana","bench":"1","photo":"p.jpg","description":"toys","grams":500,"cm":[10,10,10],"goods":{}}]}

3574422006 478 {"notified":["a","2095-06-20T06:59:50.899339Z"]}

2826541773 543 {"received":["2027-01-08T06:59:50.899850Z",{"type":"remove","parcel":"a"}]}

643072374 635 {"received":["2027-01-08T06:59:50.900030Z",{"type":"weigh","parcel":"a","client":"bo","bench":"1","photo":"p.jpg","description":"toys","grams":500,"cm":[10,10,10],"goods":{}}]}

1931925000 827 {"notified":["a","2095-06-20T06:59:50.900109Z"]}

2995005839 892 {"received":["2027-01-08T06:59:50.900538Z",{"type":"weigh","parcel":"b","client":"ana","bench":"1","photo":"p.jpg","description":"toys","grams":500,"cm":[10,10,10],"goods":{}}]}

878315381 1086 {"notified":["b","2095-06-20T06:59:50.900610Z"]}

2162679644 1151 {"received":["2027-01-08T06:59:50.901005Z",{"type":"remove","parcel":"b"}]}

699026925 1244 {"received":["2027-01-08T06:59:50.901155Z",{"type":"weigh","parcel":"b","client":"ana","bench":"1","photo":"p.jpg","description":"toys","grams":500,"cm":[10,10,10],"goods":{}}]}

3625866187 1438 {"notified":["b","2095-06-20T06:59:50.901222Z"]}

29109795 1504 {"received":["2027-01-08T06:59:50.901730Z",{"type":"announce","parcel":"c","client":"ana","due":"2090-01-01","grams":5,"cm":[1,1,1],"goods":{}}]}

1012664883 1665 {"received":["2027-01-08T06:59:50.901902Z",{"type":"remove","parcel":"c"}]}

3426673710 1758 {"received":["2027-01-08T06:59:50.902117Z",{"type":"weigh","parcel":"c","client":"ana","bench":"1","photo":"p.jpg","description":"toys","grams":500,"cm":[10,10,10],"goods":{}}]}

1529473974 1953 {"notified":["c","2095-06-20T06:59:50.902189Z"]}

3350618140 =2019
