
2184213496 1 

2125637980 15 {"received":["2027-01-08T09:54:50.581439Z",{"type":"client","id":"ana","name":"Ana","country":"DE","address":"Weg 1"}]}

96176652 150 {"received":["2027-01-08T09:54:50.582100Z",{"type":"weigh","parcel":"a","client":"ana","bench":"1","photo":"p.jpg","description":"toys","grams":1000,"cm":[10,10,10],"goods":{}}]}

3480930432 343 {"notified":["a","2027-01-10T09:54:50.582382Z"]}

951512176 408 {"received":["2027-01-08T09:54:50.583858Z",{"type":"approve","parcel":"a"}]}

3807437907 500 {"received":["2027-01-08T09:54:50.584274Z",{"type":"weigh","parcel":"b","client":"ana","bench":"1","photo":"p.jpg","description":"toys","grams":1000,"cm":[10,10,10],"goods":{}}]}

1042786000 695 {"notified":["b","2027-01-10T09:54:50.584468Z"]}

1049387721 760 {"received":["2027-01-08T09:54:50.585665Z",{"type":"approve","parcel":"b"}]}

410683099 853 {"packed":{"packed":{"client":{"id":"ana","name":"Ana","country":"DE","address":"Weg 1"},"service":{"id":"air","countries":["BR","DE","US"],"max_grams":30000,"max_side_cm":120,"allows":{},"carton_grams":300,"padding_percent":15,"cubic_cm_per_kg":6000,"step_grams":500,"bands":[{"up_to_grams":20500,"base":60.00,"per_kg":70.00},{"up_to_grams":45000,"base":0.00,"per_kg":62.00}]},"contents":[{"id":"a","client":"ana","description":"toys","grams":1000,"cm":[10,10,10],"goods":{},"arrived":"2027-01-08T09:54:50.582100Z","box_limits":{}},{"id":"b","client":"ana","description":"toys","grams":1000,"cm":[10,10,10],"goods":{},"arrived":"2027-01-08T09:54:50.584274Z","box_limits":{}}],"alone":[165.00,165.00],"freight":235.00},"packed_at":"2027-01-08T09:54:50.581361Z","storage":[0.00,0.00],"key":"f1ac6690-9bc5-4cdf-b4a1-bcece614951b"}}

1166740828 1698 {"refused":[1,{"reason":"bad postcode","parcels":[]}]}

699941067 1770 {"packed":{"packed":{"client":{"id":"ana","name":"Ana","country":"DE","address":"Weg 1"},"service":{"id":"special-post","countries":["BR","DE","US"],"max_grams":10000,"max_side_cm":60,"allows":{"battery":2,"liquid":4},"carton_grams":200,"padding_percent":0,"step_grams":100,"bands":[{"up_to_grams":10000,"base":45.00,"per_kg":125.00}]},"contents":[{"id":"a","client":"ana","description":"toys","grams":1000,"cm":[10,10,10],"goods":{},"arrived":"2027-01-08T09:54:50.582100Z","box_limits":{"air":1}},{"id":"b","client":"ana","description":"toys","grams":1000,"cm":[10,10,10],"goods":{},"arrived":"2027-01-08T09:54:50.584274Z","box_limits":{"air":1}}],"alone":[165.00,165.00],"freight":320.00},"packed_at":"2027-01-08T09:54:50.581361Z","storage":[0.00,0.00],"key":"2d37ae8b-4b5a-4d98-b3b6-85bcc71b3885"}}

2877689419 2588 {"refused":[2,{"reason":"bad postcode","parcels":[]}]}

109494884 2660 {"packed":{"packed":{"client":{"id":"ana","name":"Ana","country":"DE","address":"Weg 1"},"service":{"id":"air","countries":["BR","DE","US"],"max_grams":30000,"max_side_cm":120,"allows":{},"carton_grams":300,"padding_percent":15,"cubic_cm_per_kg":6000,"step_grams":500,"bands":[{"up_to_grams":20500,"base":60.00,"per_kg":70.00},{"up_to_grams":45000,"base":0.00,"per_kg":62.00}]},"contents":[{"id":"a","client":"ana","description":"toys","grams":1000,"cm":[10,10,10],"goods":{},"arrived":"2027-01-08T09:54:50.582100Z","box_limits":{"air":1,"special-post":1}}],"alone":[165.00],"freight":165.00},"packed_at":"2027-01-08T09:54:50.581361Z","storage":[0.00],"key":"ea3c7d06-3ab2-4d0c-a047-c29cec25bcb9"}}

132794102 3375 {"packed":{"packed":{"client":{"id":"ana","name":"Ana","country":"DE","address":"Weg 1"},"service":{"id":"air","countries":["BR","DE","US"],"max_grams":30000,"max_side_cm":120,"allows":{},"carton_grams":300,"padding_percent":15,"cubic_cm_per_kg":6000,"step_grams":500,"bands":[{"up_to_grams":20500,"base":60.00,"per_kg":70.00},{"up_to_grams":45000,"base":0.00,"per_kg":62.00}]},"contents":[{"id":"b","client":"ana","description":"toys","grams":1000,"cm":[10,10,10],"goods":{},"arrived":"2027-01-08T09:54:50.584274Z","box_limits":{"air":1,"special-post":1}}],"alone":[165.00],"freight":165.00},"packed_at":"2027-01-08T09:54:50.581361Z","storage":[0.00],"key":"a3452865-542d-439a-b53a-4cee33f9c589"}}

375432390 4090 {"refused":[3,{"reason":"bad postcode","parcels":[]}]}

1140178596 4161 {"packed":{"packed":{"client":{"id":"ana","name":"Ana","country":"DE","address":"Weg 1"},"service":{"id":"special-post","countries":["BR","DE","US"],"max_grams":10000,"max_side_cm":60,"allows":{"battery":2,"liquid":4},"carton_grams":200,"padding_percent":0,"step_grams":100,"bands":[{"up_to_grams":10000,"base":45.00,"per_kg":125.00}]},"contents":[{"id":"a","client":"ana","description":"toys","grams":1000,"cm":[10,10,10],"goods":{},"arrived":"2027-01-08T09:54:50.582100Z","box_limits":{"air":0,"special-post":1}}],"alone":[195.00],"freight":195.00},"packed_at":"2027-01-08T09:54:50.581361Z","storage":[0.00],"key":"5e9b141e-1443-405a-8e40-357f0d11abf0"}}

2801356638 4835 {"refused":[4,{"reason":"bad postcode","parcels":[]}]}

1950400563 4907 {"packed":{"packed":{"client":{"id":"ana","name":"Ana","country":"DE","address":"Weg 1"},"service":{"id":"special-post","countries":["BR","DE","US"],"max_grams":10000,"max_side_cm":60,"allows":{"battery":2,"liquid":4},"carton_grams":200,"padding_percent":0,"step_grams":100,"bands":[{"up_to_grams":10000,"base":45.00,"per_kg":125.00}]},"contents":[{"id":"b","client":"ana","description":"toys","grams":1000,"cm":[10,10,10],"goods":{},"arrived":"2027-01-08T09:54:50.584274Z","box_limits":{"air":0,"special-post":1}}],"alone":[195.00],"freight":195.00},"packed_at":"2027-01-08T09:54:50.581361Z","storage":[0.00],"key":"f3c10a8a-7c8c-476d-9354-ed7594ccd9e1"}}

2366716841 5581 {"refused":[5,{"reason":"bad postcode","parcels":[]}]}

546410533 5653 {"refused":[6,{"reason":"bad postcode","parcels":[]}]}

3541021867 5724 {"received":["2027-01-08T09:54:52.686141Z",{"type":"client","id":"ana","name":"Ana","country":"DE","address":"Weg 2"}]}

374568857 =5861
