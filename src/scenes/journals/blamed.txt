
2184213496 1 

2382035014 15 {"received":["2027-01-08T17:44:47.134204Z",{"type":"client","id":"ana","name":"Ana","country":"DE","address":"Weg 1"}]}

2168289044 150 {"received":["2027-01-08T17:44:47.134667Z",{"type":"weigh","parcel":"a","client":"ana","bench":"1","photo":"p.jpg","description":"toys","grams":500,"cm":[10,10,10],"goods":{}}]}

2351488438 344 {"notified":["a","2095-06-20T17:44:47.134948Z"]}

1458116438 409 {"received":["2027-01-08T17:44:47.135920Z",{"type":"approve","parcel":"a"}]}

3586521565 502 {"received":["2027-01-08T17:44:47.136216Z",{"type":"weigh","parcel":"b","client":"ana","bench":"1","photo":"p.jpg","description":"toys","grams":5000,"cm":[10,10,10],"goods":{}}]}

3699822184 697 {"notified":["b","2095-06-20T17:44:47.136359Z"]}

980950036 762 {"received":["2027-01-08T17:44:47.137722Z",{"type":"approve","parcel":"b"}]}

974028826 854 {"packed":{"packed":{"client":{"id":"ana","name":"Ana","country":"DE","address":"Weg 1"},"service":{"id":"air","countries":["BR","DE","US"],"max_grams":30000,"max_side_cm":120,"allows":{},"carton_grams":300,"padding_percent":15,"cubic_cm_per_kg":6000,"step_grams":500,"bands":[{"up_to_grams":20500,"base":60.00,"per_kg":70.00},{"up_to_grams":45000,"base":0.00,"per_kg":62.00}]},"contents":[{"id":"a","client":"ana","description":"toys","grams":500,"cm":[10,10,10],"goods":{},"arrived":"2027-01-08T17:44:47.134667Z","box_limits":{}},{"id":"b","client":"ana","description":"toys","grams":5000,"cm":[10,10,10],"goods":{},"arrived":"2027-01-08T17:44:47.136216Z","box_limits":{}}],"alone":[130.00,445.00],"freight":480.00},"packed_at":"2027-01-08T17:44:47.134010Z","storage":[0.00,0.00],"key":"d1ab9216-dcfa-44f8-a653-0f97449d820a"}}

2817555675 1698 {"refused":[1,{"reason":"magnetic","parcels":["a"]}]}
