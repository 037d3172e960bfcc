
2184213496 1 

2446122606 15 {"received":["2027-01-08T09:55:08.676581Z",{"type":"client","id":"ana","name":"Ana","country":"DE","address":"Weg 1"}]}

2489069089 150 {"received":["2027-01-08T09:55:08.676927Z",{"type":"weigh","parcel":"a","client":"ana","bench":"1","photo":"p.jpg","description":"toys","grams":1000,"cm":[10,10,10],"goods":{}}]}

2960741653 345 {"notified":["a","2027-01-10T09:55:08.677056Z"]}

3733737347 410 {"received":["2027-01-08T09:55:08.677921Z",{"type":"approve","parcel":"a"}]}

1269556169 503 {"packed":{"packed":{"client":{"id":"ana","name":"Ana","country":"DE","address":"Weg 1"},"service":{"id":"air","countries":["BR","DE","US"],"max_grams":30000,"max_side_cm":120,"allows":{},"carton_grams":300,"padding_percent":15,"cubic_cm_per_kg":6000,"step_grams":500,"bands":[{"up_to_grams":20500,"base":60.00,"per_kg":70.00},{"up_to_grams":45000,"base":0.00,"per_kg":62.00}]},"contents":[{"id":"a","client":"ana","description":"toys","grams":1000,"cm":[10,10,10],"goods":{},"arrived":"2027-01-08T09:55:08.676927Z","box_limits":{}}],"alone":[165.00],"freight":165.00},"packed_at":"2027-01-08T09:55:08.676534Z","storage":[0.00],"key":"ac79f14f-f440-4eec-9c3a-e519033b1d1e"}}

3605143685 1194 {"refused":[1,{"reason":"bad postcode","parcels":[]}]}

3392121603 1266 {"packed":{"packed":{"client":{"id":"ana","name":"Ana","country":"DE","address":"Weg 1"},"service":{"id":"special-post","countries":["BR","DE","US"],"max_grams":10000,"max_side_cm":60,"allows":{"battery":2,"liquid":4},"carton_grams":200,"padding_percent":0,"step_grams":100,"bands":[{"up_to_grams":10000,"base":45.00,"per_kg":125.00}]},"contents":[{"id":"a","client":"ana","description":"toys","grams":1000,"cm":[10,10,10],"goods":{},"arrived":"2027-01-08T09:55:08.676927Z","box_limits":{"air":0}}],"alone":[195.00],"freight":195.00},"packed_at":"2027-01-08T09:55:08.676534Z","storage":[0.00],"key":"3c4366d8-90f9-4346-8a7c-1340d7a6ca14"}}

3879860776 1923 {"refused":[2,{"reason":"bad postcode","parcels":[]}]}

2942789819 1995 {"received":["2027-01-08T09:55:10.782211Z",{"type":"weigh","parcel":"b","client":"ana","bench":"1","photo":"p.jpg","description":"toys","grams":1000,"cm":[10,10,10],"goods":{}}]}

731768398 2191 {"notified":["b","2027-01-10T09:55:10.782363Z"]}

2660457880 2256 {"received":["2027-01-08T09:55:10.783659Z",{"type":"approve","parcel":"b"}]}

1593054220 2350 {"packed":{"packed":{"client":{"id":"ana","name":"Ana","country":"DE","address":"Weg 1"},"service":{"id":"air","countries":["BR","DE","US"],"max_grams":30000,"max_side_cm":120,"allows":{},"carton_grams":300,"padding_percent":15,"cubic_cm_per_kg":6000,"step_grams":500,"bands":[{"up_to_grams":20500,"base":60.00,"per_kg":70.00},{"up_to_grams":45000,"base":0.00,"per_kg":62.00}]},"contents":[{"id":"b","client":"ana","description":"toys","grams":1000,"cm":[10,10,10],"goods":{},"arrived":"2027-01-08T09:55:10.782211Z","box_limits":{}}],"alone":[165.00],"freight":165.00},"packed_at":"2027-01-08T09:55:10.782155Z","storage":[0.00],"key":"8fdaa993-f01f-4783-a967-72f3c8fc6030"}}

4257368042 3042 {"refused":[3,{"reason":"bad postcode","parcels":[]}]}

1310503557 3114 {"packed":{"packed":{"client":{"id":"ana","name":"Ana","country":"DE","address":"Weg 1"},"service":{"id":"special-post","countries":["BR","DE","US"],"max_grams":10000,"max_side_cm":60,"allows":{"battery":2,"liquid":4},"carton_grams":200,"padding_percent":0,"step_grams":100,"bands":[{"up_to_grams":10000,"base":45.00,"per_kg":125.00}]},"contents":[{"id":"b","client":"ana","description":"toys","grams":1000,"cm":[10,10,10],"goods":{},"arrived":"2027-01-08T09:55:10.782211Z","box_limits":{"air":0}}],"alone":[195.00],"freight":195.00},"packed_at":"2027-01-08T09:55:10.782155Z","storage":[0.00],"key":"787f7fb8-6a77-4590-b8a5-0f29637a6600"}}

84488055 3771 {"refused":[4,{"reason":"bad postcode","parcels":[]}]}

1485535217 3841 {"received":["2027-01-08T09:55:12.888874Z",{"type":"weigh","parcel":"c","client":"ana","bench":"1","photo":"p.jpg","description":"toys","grams":1000,"cm":[10,10,10],"goods":{}}]}

2852799233 4037 {"notified":["c","2027-01-10T09:55:12.889258Z"]}

4079175510 4103 {"received":["2027-01-08T09:55:12.891123Z",{"type":"approve","parcel":"c"}]}

1869897274 4197 {"packed":{"packed":{"client":{"id":"ana","name":"Ana","country":"DE","address":"Weg 1"},"service":{"id":"air","countries":["BR","DE","US"],"max_grams":30000,"max_side_cm":120,"allows":{},"carton_grams":300,"padding_percent":15,"cubic_cm_per_kg":6000,"step_grams":500,"bands":[{"up_to_grams":20500,"base":60.00,"per_kg":70.00},{"up_to_grams":45000,"base":0.00,"per_kg":62.00}]},"contents":[{"id":"c","client":"ana","description":"toys","grams":1000,"cm":[10,10,10],"goods":{},"arrived":"2027-01-08T09:55:12.888874Z","box_limits":{}}],"alone":[165.00],"freight":165.00},"packed_at":"2027-01-08T09:55:12.888815Z","storage":[0.00],"key":"f133dfda-76c0-4972-8b73-b013d5cf2cf7"}}

2386464842 4889 {"refused":[5,{"reason":"bad postcode","parcels":[]}]}

1147435670 4961 {"packed":{"packed":{"client":{"id":"ana","name":"Ana","country":"DE","address":"Weg 1"},"service":{"id":"special-post","countries":["BR","DE","US"],"max_grams":10000,"max_side_cm":60,"allows":{"battery":2,"liquid":4},"carton_grams":200,"padding_percent":0,"step_grams":100,"bands":[{"up_to_grams":10000,"base":45.00,"per_kg":125.00}]},"contents":[{"id":"c","client":"ana","description":"toys","grams":1000,"cm":[10,10,10],"goods":{},"arrived":"2027-01-08T09:55:12.888874Z","box_limits":{"air":0}}],"alone":[195.00],"freight":195.00},"packed_at":"2027-01-08T09:55:12.888815Z","storage":[0.00],"key":"c59ff8dc-8fe5-4606-8045-e15f24b80900"}}

2198615989 5618 {"refused":[6,{"reason":"bad postcode","parcels":[]}]}

3614149604 5690 {"received":["2027-01-08T09:53:34.988043Z",{"type":"object","parcel":"c","reason":"dented"}]}

1219491009 5801 {"received":["2027-01-08T09:55:14.994077Z",{"type":"hold","client":"ana","until":"2090-01-20"}]}

1618966001 5915 {"received":["2027-01-08T09:55:14.994326Z",{"type":"ship_by","parcels":["a"],"date":"2090-01-10"}]}

2330440103 6032 {"received":["2027-01-08T09:55:14.994817Z",{"type":"client","id":"ana","name":"Ana","country":"DE","address":"Weg 2"}]}

1673005780 =6169
