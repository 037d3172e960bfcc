
2184213496 1 

1621868688 15 {"received":["2027-01-08T17:44:46.095846Z",{"type":"client","id":"ana","name":"Ana","country":"DE","address":"Weg 1"}]}

3576499532 150 {"received":["2027-01-08T17:44:46.096460Z",{"type":"weigh","parcel":"a","client":"ana","bench":"1","photo":"p.jpg","description":"toys","grams":1000,"cm":[10,10,10],"goods":{}}]}

3511825504 345 {"notified":["a","2095-06-20T17:44:46.096688Z"]}

1306735222 410 {"received":["2027-01-08T17:44:46.098118Z",{"type":"approve","parcel":"a"}]}

1837959047 503 {"received":["2027-01-08T17:44:46.098832Z",{"type":"weigh","parcel":"b","client":"ana","bench":"1","photo":"p.jpg","description":"toys","grams":1000,"cm":[10,10,10],"goods":{}}]}

1229557699 698 {"notified":["b","2095-06-20T17:44:46.099046Z"]}

3412555239 763 {"received":["2027-01-08T17:44:46.100154Z",{"type":"approve","parcel":"b"}]}

3647458602 856 {"packed":{"packed":{"client":{"id":"ana","name":"Ana","country":"DE","address":"Weg 1"},"service":{"id":"air","countries":["BR","DE","US"],"max_grams":30000,"max_side_cm":120,"allows":{},"carton_grams":300,"padding_percent":15,"cubic_cm_per_kg":6000,"step_grams":500,"bands":[{"up_to_grams":20500,"base":60.00,"per_kg":70.00},{"up_to_grams":45000,"base":0.00,"per_kg":62.00}]},"contents":[{"id":"a","client":"ana","description":"toys","grams":1000,"cm":[10,10,10],"goods":{},"arrived":"2027-01-08T17:44:46.096460Z","box_limits":{}},{"id":"b","client":"ana","description":"toys","grams":1000,"cm":[10,10,10],"goods":{},"arrived":"2027-01-08T17:44:46.098832Z","box_limits":{}}],"alone":[165.00,165.00],"freight":235.00},"packed_at":"2027-01-08T17:44:46.095639Z","storage":[0.00,0.00],"key":"5d3bd240-98a6-4081-9109-48a5cfc08291"}}

1742891303 1702 {"received":["2027-01-08T17:43:46.110498Z",{"type":"object","parcel":"a","reason":"dented"}]}

448219440 1813 {"received":["2027-01-08T17:44:46.117254Z",{"type":"cancel","box":1}]}

2566222223 1900 {"packed":{"packed":{"client":{"id":"ana","name":"Ana","country":"DE","address":"Weg 1"},"service":{"id":"air","countries":["BR","DE","US"],"max_grams":30000,"max_side_cm":120,"allows":{},"carton_grams":300,"padding_percent":15,"cubic_cm_per_kg":6000,"step_grams":500,"bands":[{"up_to_grams":20500,"base":60.00,"per_kg":70.00},{"up_to_grams":45000,"base":0.00,"per_kg":62.00}]},"contents":[{"id":"b","client":"ana","description":"toys","grams":1000,"cm":[10,10,10],"goods":{},"arrived":"2027-01-08T17:44:46.098832Z","box_limits":{}}],"alone":[165.00],"freight":165.00},"packed_at":"2027-01-08T17:44:46.116684Z","storage":[0.00],"key":"14298cb5-eefe-4d24-821e-15e710e1cb85"}}

4172562171 =2592
