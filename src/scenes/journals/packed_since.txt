
2184213496 1 

282165250 15 {"received":["2027-01-08T09:55:24.040569Z",{"type":"client","id":"ana","name":"Ana","country":"DE","address":"Weg 1"}]}

824397559 149 {"received":["2027-01-08T09:55:24.041153Z",{"type":"weigh","parcel":"a","client":"ana","bench":"1","photo":"p.jpg","description":"toys","grams":1000,"cm":[10,10,10],"goods":{}}]}

1065041824 343 {"notified":["a","2027-01-10T09:55:24.041355Z"]}

370198307 408 {"received":["2027-01-08T09:55:24.042574Z",{"type":"approve","parcel":"a"}]}

490963327 500 {"packed":{"packed":{"client":{"id":"ana","name":"Ana","country":"DE","address":"Weg 1"},"service":{"id":"air","countries":["BR","DE","US"],"max_grams":30000,"max_side_cm":120,"allows":{},"carton_grams":300,"padding_percent":15,"cubic_cm_per_kg":6000,"step_grams":500,"bands":[{"up_to_grams":20500,"base":60.00,"per_kg":70.00},{"up_to_grams":45000,"base":0.00,"per_kg":62.00}]},"contents":[{"id":"a","client":"ana","description":"toys","grams":1000,"cm":[10,10,10],"goods":{},"arrived":"2027-01-08T09:55:24.041153Z","box_limits":{}}],"alone":[165.00],"freight":165.00},"packed_at":"2027-01-08T09:55:24.040501Z","storage":[0.00],"key":"c0e75764-0d21-49bc-90b7-9792494a0804"}}

2752625287 1190 {"refused":[1,{"reason":"bad postcode","parcels":[]}]}

2216741350 1262 {"packed":{"packed":{"client":{"id":"ana","name":"Ana","country":"DE","address":"Weg 1"},"service":{"id":"special-post","countries":["BR","DE","US"],"max_grams":10000,"max_side_cm":60,"allows":{"battery":2,"liquid":4},"carton_grams":200,"padding_percent":0,"step_grams":100,"bands":[{"up_to_grams":10000,"base":45.00,"per_kg":125.00}]},"contents":[{"id":"a","client":"ana","description":"toys","grams":1000,"cm":[10,10,10],"goods":{},"arrived":"2027-01-08T09:55:24.041153Z","box_limits":{"air":0}}],"alone":[195.00],"freight":195.00},"packed_at":"2027-01-08T09:55:24.040501Z","storage":[0.00],"key":"fed6f419-1d98-4973-a3e8-9bc4bb91b2c5"}}

2963571844 1919 {"refused":[2,{"reason":"bad postcode","parcels":[]}]}

1561099066 1991 {"received":["2027-01-08T09:55:26.144351Z",{"type":"weigh","parcel":"b","client":"ana","bench":"1","photo":"p.jpg","description":"toys","grams":1000,"cm":[10,10,10],"goods":{}}]}

1614580273 2187 {"notified":["b","2027-01-10T09:55:26.144718Z"]}

3753741194 2253 {"received":["2027-01-08T09:55:26.148746Z",{"type":"approve","parcel":"b"}]}

4178967064 2347 {"packed":{"packed":{"client":{"id":"ana","name":"Ana","country":"DE","address":"Weg 1"},"service":{"id":"air","countries":["BR","DE","US"],"max_grams":30000,"max_side_cm":120,"allows":{},"carton_grams":300,"padding_percent":15,"cubic_cm_per_kg":6000,"step_grams":500,"bands":[{"up_to_grams":20500,"base":60.00,"per_kg":70.00},{"up_to_grams":45000,"base":0.00,"per_kg":62.00}]},"contents":[{"id":"b","client":"ana","description":"toys","grams":1000,"cm":[10,10,10],"goods":{},"arrived":"2027-01-08T09:55:26.144351Z","box_limits":{}}],"alone":[165.00],"freight":165.00},"packed_at":"2027-01-08T09:55:26.144298Z","storage":[0.00],"key":"59de5a21-3c12-424c-8d77-7e74d9dbd821"}}

628876760 3039 {"received":["2027-01-08T09:55:28.249551Z",{"type":"hold","client":"ana","until":"2090-01-20"}]}

832496761 3152 {"refused":[3,{"reason":"bad postcode","parcels":[]}]}

3097714535 3223 {"received":["2027-01-08T09:55:30.355330Z",{"type":"client","id":"ana","name":"Ana","country":"DE","address":"Weg 2"}]}

714236692 3360 {"received":["2027-01-08T09:55:30.356173Z",{"type":"hold","client":"ana","until":null}]}

1516339815 3465 {"packed":{"packed":{"client":{"id":"ana","name":"Ana","country":"DE","address":"Weg 2"},"service":{"id":"special-post","countries":["BR","DE","US"],"max_grams":10000,"max_side_cm":60,"allows":{"battery":2,"liquid":4},"carton_grams":200,"padding_percent":0,"step_grams":100,"bands":[{"up_to_grams":10000,"base":45.00,"per_kg":125.00}]},"contents":[{"id":"b","client":"ana","description":"toys","grams":1000,"cm":[10,10,10],"goods":{},"arrived":"2027-01-08T09:55:26.144351Z","box_limits":{"air":0}}],"alone":[195.00],"freight":195.00},"packed_at":"2027-01-08T09:55:30.355276Z","storage":[0.00],"key":"95a192fd-1f46-4659-a0ea-69bb91f8185f"}}

120250390 4122 {"booked":[4,"T4"]}

693430798 4158 {"printed":4}

3664722140 =4188
