{"field":{"site":"","notes":{"units":"metric",
"rating":{"points":[{"depth":0.00,"flow":0.000},{"depth":50.00,"flow":100.000}]},"wanted":3000,
"storm":{"crate":{"count":12,"size":1000,"first_wait":10},"readings":[
{"time":1803891600,"depth":5.00,"bottle":{"holds":1000,"wait":600,"is_left_out":false}},
{"time":1803892200,"depth":20.00,"bottle":{"holds":750,"wait":600,"is_left_out":false}},
{"time":1803892800,"depth":10.00},
{"time":1803894000,"depth":22.50,"bottle":{"holds":1000,"wait":600,"is_left_out":false}}],
"postponed_until":0,"has_ended":true,"had_spill":false}},"rounds":[
{"earlier":[],"recipe":{"sources":[{"vessel":{"bottle":1},"runoff":3000000,"holds":1000},
{"vessel":{"bottle":2},"runoff":36000000,"holds":750},
{"vessel":{"bottle":3},"runoff":33000000,"holds":1000}],"pours":[63,750,687],"total":1500},"done":1},
{"earlier":[{"source":{"vessel":{"bottle":1},"runoff":3000000,"holds":1000},"amount":63}],
"recipe":{"sources":[{"vessel":"jug","runoff":3000000,"holds":63},
{"vessel":{"bottle":2},"runoff":36000000,"holds":360},
{"vessel":{"bottle":3},"runoff":33000000,"holds":1000}],"pours":[30,360,330],"total":720},"done":0}]}}
