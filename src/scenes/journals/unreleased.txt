
2184213496 1 

3171665081 15 {"received":["2027-01-08T17:44:38.551680Z",{"type":"client","id":"ana","name":"Ana","country":"DE","address":"Weg 1"}]}

3522501556 150 {"received":["2027-01-08T17:44:38.552345Z",{"type":"weigh","parcel":"a","client":"ana","bench":"1","photo":"p.jpg","description":"toys","grams":1000,"cm":[10,10,10],"goods":{}}]}

2352547625 345 {"notified":["a","2095-06-20T17:44:38.552635Z"]}

862467560 410 {"received":["2027-01-08T17:44:38.554037Z",{"type":"approve","parcel":"a"}]}

523593350 502 {"received":["2027-01-08T17:44:38.554567Z",{"type":"weigh","parcel":"b","client":"ana","bench":"1","photo":"p.jpg","description":"toys","grams":1000,"cm":[10,10,10],"goods":{}}]}

3249586345 696 {"notified":["b","2095-06-20T17:44:38.554738Z"]}

4217277995 761 {"received":["2027-01-08T17:44:38.556032Z",{"type":"approve","parcel":"b"}]}

4263014966 854 {"packed":{"packed":{"client":{"id":"ana","name":"Ana","country":"DE","address":"Weg 1"},"service":{"id":"air","countries":["BR","DE","US"],"max_grams":30000,"max_side_cm":120,"allows":{},"carton_grams":300,"padding_percent":15,"cubic_cm_per_kg":6000,"step_grams":500,"bands":[{"up_to_grams":20500,"base":60.00,"per_kg":70.00},{"up_to_grams":45000,"base":0.00,"per_kg":62.00}]},"contents":[{"id":"a","client":"ana","description":"toys","grams":1000,"cm":[10,10,10],"goods":{},"arrived":"2027-01-08T17:44:38.552345Z","box_limits":{}},{"id":"b","client":"ana","description":"toys","grams":1000,"cm":[10,10,10],"goods":{},"arrived":"2027-01-08T17:44:38.554567Z","box_limits":{}}],"alone":[165.00,165.00],"freight":235.00},"packed_at":"2027-01-08T17:44:38.551547Z","storage":[0.00,0.00],"key":"d13f96f5-2633-47ab-8e8b-8dbf122782eb"}}

184537488 1700 {"booked":[1,"T1"]}
