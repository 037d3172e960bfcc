
2184213496 1 

4107930503 15 {"received":["2027-01-08T09:55:17.413199Z",{"type":"client","id":"ana","name":"Ana","country":"DE","address":"Weg 1"}]}

684382814 150 {"received":["2027-01-08T09:55:17.413712Z",{"type":"weigh","parcel":"a","client":"ana","bench":"1","photo":"p.jpg","description":"toys","grams":1000,"cm":[10,10,10],"goods":{}}]}

468362134 344 {"notified":["a","2027-01-10T09:55:17.413880Z"]}

4183926826 408 {"received":["2027-01-08T09:55:17.414779Z",{"type":"approve","parcel":"a"}]}

1548358648 501 {"packed":{"packed":{"client":{"id":"ana","name":"Ana","country":"DE","address":"Weg 1"},"service":{"id":"air","countries":["BR","DE","US"],"max_grams":30000,"max_side_cm":120,"allows":{},"carton_grams":300,"padding_percent":15,"cubic_cm_per_kg":6000,"step_grams":500,"bands":[{"up_to_grams":20500,"base":60.00,"per_kg":70.00},{"up_to_grams":45000,"base":0.00,"per_kg":62.00}]},"contents":[{"id":"a","client":"ana","description":"toys","grams":1000,"cm":[10,10,10],"goods":{},"arrived":"2027-01-08T09:55:17.413712Z","box_limits":{}}],"alone":[165.00],"freight":165.00},"packed_at":"2027-01-08T09:55:17.413150Z","storage":[0.00],"key":"755bb078-e510-4ec7-9429-9f9483006b8e"}}

2640869254 1192 {"refused":[1,{"reason":"bad postcode","parcels":[]}]}

3629113555 1264 {"packed":{"packed":{"client":{"id":"ana","name":"Ana","country":"DE","address":"Weg 1"},"service":{"id":"special-post","countries":["BR","DE","US"],"max_grams":10000,"max_side_cm":60,"allows":{"battery":2,"liquid":4},"carton_grams":200,"padding_percent":0,"step_grams":100,"bands":[{"up_to_grams":10000,"base":45.00,"per_kg":125.00}]},"contents":[{"id":"a","client":"ana","description":"toys","grams":1000,"cm":[10,10,10],"goods":{},"arrived":"2027-01-08T09:55:17.413712Z","box_limits":{"air":0}}],"alone":[195.00],"freight":195.00},"packed_at":"2027-01-08T09:55:17.413150Z","storage":[0.00],"key":"29eb5573-9438-4a54-bc07-fa73cd632747"}}

3728226089 1921 {"refused":[2,{"reason":"bad postcode","parcels":[]}]}

2754225159 1993 {"received":["2027-01-08T09:55:19.516502Z",{"type":"client","id":"ana","name":"Ana","country":"DE","address":"Weg 2"}]}

3220123859 2130 {"received":["2027-01-08T09:55:19.517110Z",{"type":"weigh","parcel":"b","client":"ana","bench":"1","photo":"p.jpg","description":"toys","grams":1000,"cm":[10,10,10],"goods":{}}]}

1198056402 2326 {"notified":["b","2027-01-10T09:55:19.517363Z"]}

3309618592 2392 {"received":["2027-01-08T09:55:19.518623Z",{"type":"approve","parcel":"b"}]}

3157310700 2486 {"packed":{"packed":{"client":{"id":"ana","name":"Ana","country":"DE","address":"Weg 2"},"service":{"id":"air","countries":["BR","DE","US"],"max_grams":30000,"max_side_cm":120,"allows":{},"carton_grams":300,"padding_percent":15,"cubic_cm_per_kg":6000,"step_grams":500,"bands":[{"up_to_grams":20500,"base":60.00,"per_kg":70.00},{"up_to_grams":45000,"base":0.00,"per_kg":62.00}]},"contents":[{"id":"b","client":"ana","description":"toys","grams":1000,"cm":[10,10,10],"goods":{},"arrived":"2027-01-08T09:55:19.517110Z","box_limits":{}}],"alone":[165.00],"freight":165.00},"packed_at":"2027-01-08T09:55:19.516421Z","storage":[0.00],"key":"032fde0f-3f3b-4103-9898-272c0b15464c"}}

525526962 3178 {"refused":[3,{"reason":"bad postcode","parcels":[]}]}

1562869146 3249 {"packed":{"packed":{"client":{"id":"ana","name":"Ana","country":"DE","address":"Weg 2"},"service":{"id":"special-post","countries":["BR","DE","US"],"max_grams":10000,"max_side_cm":60,"allows":{"battery":2,"liquid":4},"carton_grams":200,"padding_percent":0,"step_grams":100,"bands":[{"up_to_grams":10000,"base":45.00,"per_kg":125.00}]},"contents":[{"id":"b","client":"ana","description":"toys","grams":1000,"cm":[10,10,10],"goods":{},"arrived":"2027-01-08T09:55:19.517110Z","box_limits":{"air":0}}],"alone":[195.00],"freight":195.00},"packed_at":"2027-01-08T09:55:19.516421Z","storage":[0.00],"key":"c4940861-36b2-4c23-83c2-8ba099c207b5"}}

2986387190 3906 {"refused":[4,{"reason":"bad postcode","parcels":[]}]}

620650587 3978 {"received":["2027-01-08T09:55:21.621588Z",{"type":"announce","parcel":"t","client":"ana","due":"2090-01-10","grams":1000,"cm":[10,10,10],"goods":{}}]}

2777228703 =4146
