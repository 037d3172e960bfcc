
2184213496 1 

3605903310 15 {"received":["2027-01-08T06:59:51.902119Z",{"type":"client","id":"ana","name":"Ana","country":"DE","address":"Weg 1"}]}

2811138822 150 {"received":["2027-01-08T06:59:51.902376Z",{"type":"weigh","parcel":"a","client":"ana","bench":"1","photo":"p.jpg","description":"toys","grams":500,"cm":[10,10,10],"goods":{}}]}

3869583536 344 {"notified":["a","2095-06-20T06:59:51.902494Z"]}

1565473656 409 {"received":["2027-01-08T06:59:51.902997Z",{"type":"weigh","parcel":"a","client":"ana","bench":"1","photo":"p.jpg","description":"toys","grams":9000,"cm":[10,10,10],"goods":{}}]}

971931813 604 {"notified":["a","2095-06-20T06:59:51.903070Z"]}

1969702316 668 {"received":["2027-01-08T06:59:51.903568Z",{"type":"approve","parcel":"a"}]}

1244981603 761 {"packed":{"packed":{"client":{"id":"ana","name":"Ana","country":"DE","address":"Weg 1"},"service":{"id":"air","countries":["BR","DE","US"],"max_grams":30000,"max_side_cm":120,"allows":{},"carton_grams":300,"padding_percent":15,"cubic_cm_per_kg":6000,"step_grams":500,"bands":[{"up_to_grams":20500,"base":60.00,"per_kg":70.00},{"up_to_grams":45000,"base":0.00,"per_kg":62.00}]},"contents":[{"id":"a","client":"ana","description":"toys","grams":9000,"cm":[10,10,10],"goods":{},"arrived":"2027-01-08T06:59:51.902376Z","box_limits":{}}],"alone":[725.00],"freight":725.00},"packed_at":"2027-01-08T06:59:51.902075Z","storage":[0.00],"key":"2fade5a3-dfb2-44d9-8d03-88764914a346"}}

276632389 1452 {"booked":[1,""]}

3092137774 1486 {"printed":1}

846422118 =1517
