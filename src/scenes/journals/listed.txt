
2184213496 1 

2555911408 15 {"received":["2027-01-08T17:44:37.032607Z",{"type":"client","id":"ana","name":"Ana","country":"DE","address":"Weg 1"}]}

783228774 150 {"received":["2027-01-08T17:44:37.033286Z",{"type":"announce","parcel":"u","client":"ana","due":"2020-01-10","grams":500,"cm":[10,10,10],"goods":{}}]}

1353267552 316 {"received":["2027-01-08T17:44:37.033855Z",{"type":"ship_by","parcels":["u"],"date":"2020-01-15"}]}

1648569610 432 {"received":["2027-01-08T17:44:37.034314Z",{"type":"weigh","parcel":"a","client":"ana","bench":"1","photo":"p.jpg","description":"toys","grams":1000,"cm":[10,10,10],"goods":{}}]}

1657837984 627 {"notified":["a","2095-06-20T17:44:37.034536Z"]}

512792061 692 {"received":["2027-01-08T17:44:37.036085Z",{"type":"approve","parcel":"a"}]}

3381467519 784 {"packed":{"packed":{"client":{"id":"ana","name":"Ana","country":"DE","address":"Weg 1"},"service":{"id":"air","countries":["BR","DE","US"],"max_grams":30000,"max_side_cm":120,"allows":{},"carton_grams":300,"padding_percent":15,"cubic_cm_per_kg":6000,"step_grams":500,"bands":[{"up_to_grams":20500,"base":60.00,"per_kg":70.00},{"up_to_grams":45000,"base":0.00,"per_kg":62.00}]},"contents":[{"id":"a","client":"ana","description":"toys","grams":1000,"cm":[10,10,10],"goods":{},"arrived":"2027-01-08T17:44:37.034314Z","box_limits":{}}],"alone":[165.00],"freight":165.00},"packed_at":"2027-01-08T17:44:37.032425Z","storage":[0.00],"key":"a47b1746-7867-4b01-84b5-53e1a8fd5c2e"}}

1009628284 1475 {"booked":[1,"T1"]}

1107839038 1512 {"released":1}

1733747391 1544 {"printed":1}

3129426339 =1575
