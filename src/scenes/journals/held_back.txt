
2184213496 1 

3744033183 15 {"received":["2027-01-08T06:59:52.913275Z",{"type":"client","id":"ana","name":"Ana","country":"DE","address":"Weg 1"}]}

1603876193 150 {"received":["2027-01-08T06:59:52.913549Z",{"type":"weigh","parcel":"a","client":"ana","bench":"1","photo":"p.jpg","description":"toys","grams":900,"cm":[10,10,10],"goods":{}}]}

2675295042 344 {"notified":["a","2095-06-20T06:59:52.913683Z"]}

2631320191 409 {"received":["2027-01-08T06:59:52.914256Z",{"type":"weigh","parcel":"b","client":"ana","bench":"1","photo":"p.jpg","description":"toys","grams":800,"cm":[10,10,10],"goods":{}}]}

4253043961 603 {"notified":["b","2095-06-20T06:59:52.914341Z"]}

1881853818 668 {"received":["2027-01-08T06:59:52.914789Z",{"type":"weigh","parcel":"b","client":"ana","bench":"1","photo":"p.jpg","description":"toys","grams":900,"cm":[10,10,10],"goods":{}}]}

2218241655 862 {"notified":["b","2095-06-20T06:59:52.914869Z"]}

133126158 927 {"received":["2027-01-08T06:59:52.915489Z",{"type":"approve","parcel":"a"}]}

1935762467 1019 {"received":["2027-01-08T06:59:52.915655Z",{"type":"approve","parcel":"b"}]}

3053478436 1113 {"packed":{"packed":{"client":{"id":"ana","name":"Ana","country":"DE","address":"Weg 1"},"service":{"id":"air","countries":["BR","DE","US"],"max_grams":30000,"max_side_cm":120,"allows":{},"carton_grams":300,"padding_percent":15,"cubic_cm_per_kg":6000,"step_grams":500,"bands":[{"up_to_grams":20500,"base":60.00,"per_kg":70.00},{"up_to_grams":45000,"base":0.00,"per_kg":62.00}]},"contents":[{"id":"a","client":"ana","description":"toys","grams":900,"cm":[10,10,10],"goods":{},"arrived":"2027-01-08T06:59:52.913549Z","box_limits":{}},{"id":"b","client":"ana","description":"toys","grams":900,"cm":[10,10,10],"goods":{},"arrived":"2027-01-08T06:59:52.914256Z","box_limits":{}}],"alone":[165.00,165.00],"freight":235.00},"packed_at":"2027-01-08T06:59:52.913220Z","storage":[0.00,0.00],"key":"b60a4fef-42ba-4b31-85fa-9b45e71e8b89"}}

3978088361 1958 {"received":["2027-01-08T06:59:52.516404Z",{"type":"object","parcel":"a","reason":"wrong colour"}]}

3785563056 2075 {"received":["2027-01-08T06:59:53.520366Z",{"type":"weigh","parcel":"c","client":"ana","bench":"1","photo":"p.jpg","description":"toys","grams":500,"cm":[10,10,10],"goods":{}}]}

1764026456 2270 {"notified":["c","2095-06-20T06:59:53.520506Z"]}

1196637591 2336 {"received":["2027-01-08T06:59:52.536759Z",{"type":"object","parcel":"c","reason":"too light"}]}

1319546731 2450 {"received":["2027-01-08T06:59:53.521211Z",{"type":"weigh","parcel":"c","client":"ana","bench":"1","photo":"p.jpg","description":"toys","grams":600,"cm":[10,10,10],"goods":{}}]}

1870993456 2645 {"notified":["c","2095-06-20T06:59:53.521279Z"]}

966745274 =2711
