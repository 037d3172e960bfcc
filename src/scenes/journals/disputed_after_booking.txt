
2184213496 1 

2641175885 15 {"received":["2027-01-08T17:44:40.070496Z",{"type":"client","id":"ana","name":"Ana","country":"DE","address":"Weg 1"}]}

2986952661 150 {"received":["2027-01-08T17:44:40.070922Z",{"type":"weigh","parcel":"a","client":"ana","bench":"1","photo":"p.jpg","description":"toys","grams":1000,"cm":[10,10,10],"goods":{}}]}

781933202 345 {"notified":["a","2095-06-20T17:44:40.071066Z"]}

2536527709 409 {"received":["2027-01-08T17:44:40.072128Z",{"type":"approve","parcel":"a"}]}

1973845667 502 {"received":["2027-01-08T17:44:40.072496Z",{"type":"weigh","parcel":"b","client":"ana","bench":"1","photo":"p.jpg","description":"toys","grams":1000,"cm":[10,10,10],"goods":{}}]}

1552177923 697 {"notified":["b","2095-06-20T17:44:40.072649Z"]}

3992603414 762 {"received":["2027-01-08T17:44:40.073748Z",{"type":"approve","parcel":"b"}]}

4091189614 855 {"packed":{"packed":{"client":{"id":"ana","name":"Ana","country":"DE","address":"Weg 1"},"service":{"id":"air","countries":["BR","DE","US"],"max_grams":30000,"max_side_cm":120,"allows":{},"carton_grams":300,"padding_percent":15,"cubic_cm_per_kg":6000,"step_grams":500,"bands":[{"up_to_grams":20500,"base":60.00,"per_kg":70.00},{"up_to_grams":45000,"base":0.00,"per_kg":62.00}]},"contents":[{"id":"a","client":"ana","description":"toys","grams":1000,"cm":[10,10,10],"goods":{},"arrived":"2027-01-08T17:44:40.070922Z","box_limits":{}},{"id":"b","client":"ana","description":"toys","grams":1000,"cm":[10,10,10],"goods":{},"arrived":"2027-01-08T17:44:40.072496Z","box_limits":{}}],"alone":[165.00,165.00],"freight":235.00},"packed_at":"2027-01-08T17:44:40.070315Z","storage":[0.00,0.00],"key":"de90494c-2bd9-49b1-b0e3-eed86f809c7a"}}

133540989 1701 {"booked":[1,"T1"]}

3375435140 1737 {"received":["2027-01-08T17:44:40.075931Z",{"type":"object","parcel":"a","reason":"dented"}]}

847686984 =1848
