
2184213496 1 

742613356 15 {"received":["2027-01-08T09:54:59.632435Z",{"type":"client","id":"ana","name":"Ana","country":"DE","address":"Weg 1"}]}

626172121 149 {"received":["2027-01-08T09:54:59.632909Z",{"type":"client","id":"bob","name":"Bob","country":"DE","address":"Weg 1"}]}

4024945407 284 {"received":["2027-01-08T09:54:59.633272Z",{"type":"weigh","parcel":"a","client":"ana","bench":"1","photo":"p.jpg","description":"toys","grams":1000,"cm":[10,10,10],"goods":{}}]}

1010237015 479 {"notified":["a","2027-01-10T09:54:59.633462Z"]}

2711945842 544 {"received":["2027-01-08T09:54:59.634511Z",{"type":"approve","parcel":"a"}]}

2541761470 637 {"received":["2027-01-08T09:54:59.634857Z",{"type":"weigh","parcel":"b","client":"bob","bench":"1","photo":"p.jpg","description":"toys","grams":1000,"cm":[10,10,10],"goods":{}}]}

1061950707 832 {"notified":["b","2027-01-10T09:54:59.635038Z"]}

1300871092 897 {"received":["2027-01-08T09:54:59.635838Z",{"type":"approve","parcel":"b"}]}

161079506 990 {"packed":{"packed":{"client":{"id":"ana","name":"Ana","country":"DE","address":"Weg 1"},"service":{"id":"air","countries":["BR","DE","US"],"max_grams":30000,"max_side_cm":120,"allows":{},"carton_grams":300,"padding_percent":15,"cubic_cm_per_kg":6000,"step_grams":500,"bands":[{"up_to_grams":20500,"base":60.00,"per_kg":70.00},{"up_to_grams":45000,"base":0.00,"per_kg":62.00}]},"contents":[{"id":"a","client":"ana","description":"toys","grams":1000,"cm":[10,10,10],"goods":{},"arrived":"2027-01-08T09:54:59.633272Z","box_limits":{}}],"alone":[165.00],"freight":165.00},"packed_at":"2027-01-08T09:54:59.632363Z","storage":[0.00],"key":"be309a92-1380-432a-91f5-0370232355b6"}}

3811530492 1680 {"packed":{"packed":{"client":{"id":"bob","name":"Bob","country":"DE","address":"Weg 1"},"service":{"id":"air","countries":["BR","DE","US"],"max_grams":30000,"max_side_cm":120,"allows":{},"carton_grams":300,"padding_percent":15,"cubic_cm_per_kg":6000,"step_grams":500,"bands":[{"up_to_grams":20500,"base":60.00,"per_kg":70.00},{"up_to_grams":45000,"base":0.00,"per_kg":62.00}]},"contents":[{"id":"b","client":"bob","description":"toys","grams":1000,"cm":[10,10,10],"goods":{},"arrived":"2027-01-08T09:54:59.634857Z","box_limits":{}}],"alone":[165.00],"freight":165.00},"packed_at":"2027-01-08T09:54:59.632363Z","storage":[0.00],"key":"04a9790e-4da5-494d-9892-7380431837bb"}}

2060002251 2372 {"refused":[1,{"reason":"bad postcode","parcels":[]}]}

807314433 2444 {"packed":{"packed":{"client":{"id":"ana","name":"Ana","country":"DE","address":"Weg 1"},"service":{"id":"special-post","countries":["BR","DE","US"],"max_grams":10000,"max_side_cm":60,"allows":{"battery":2,"liquid":4},"carton_grams":200,"padding_percent":0,"step_grams":100,"bands":[{"up_to_grams":10000,"base":45.00,"per_kg":125.00}]},"contents":[{"id":"a","client":"ana","description":"toys","grams":1000,"cm":[10,10,10],"goods":{},"arrived":"2027-01-08T09:54:59.633272Z","box_limits":{"air":0}}],"alone":[195.00],"freight":195.00},"packed_at":"2027-01-08T09:54:59.632363Z","storage":[0.00],"key":"a2ab8b29-8933-44f0-bbe9-f6039a3ac9a9"}}

1666208226 3100 {"refused":[2,{"reason":"bad postcode","parcels":[]}]}

3505327633 3172 {"packed":{"packed":{"client":{"id":"bob","name":"Bob","country":"DE","address":"Weg 1"},"service":{"id":"special-post","countries":["BR","DE","US"],"max_grams":10000,"max_side_cm":60,"allows":{"battery":2,"liquid":4},"carton_grams":200,"padding_percent":0,"step_grams":100,"bands":[{"up_to_grams":10000,"base":45.00,"per_kg":125.00}]},"contents":[{"id":"b","client":"bob","description":"toys","grams":1000,"cm":[10,10,10],"goods":{},"arrived":"2027-01-08T09:54:59.634857Z","box_limits":{"air":0}}],"alone":[195.00],"freight":195.00},"packed_at":"2027-01-08T09:54:59.632363Z","storage":[0.00],"key":"733801a5-0ddc-47d9-b144-7b24008bf3e2"}}

368984097 3829 {"refused":[3,{"reason":"bad postcode","parcels":[]}]}

4186632693 3900 {"refused":[4,{"reason":"bad postcode","parcels":[]}]}

1746099640 3972 {"received":["2027-01-08T09:55:01.736680Z",{"type":"client","id":"ana","name":"Ana Roth","country":"DE","address":"Weg 1"}]}

429567171 =4114
