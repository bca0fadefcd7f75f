{"field":{"site":"","notes":{"units":"metric",
"rating":{"points":[{"depth":0.00,"flow":0.000},{"depth":50.00,"flow":100.000}]},"wanted":3000,
"storm":{"crate":{"count":12,"size":1000,"first_wait":10,"spares":2},"readings":[
{"time":1803891600,"depth":5.00,"bottle":{"holds":1000,"wait":600,"is_left_out":false}},
{"time":1803892200,"depth":20.00,"bottle":{"holds":750,"wait":600,"is_left_out":false,"spare":{"letter":1,"holds":1000}}},
{"time":1803892800,"depth":10.00},
{"time":1803894000,"depth":22.50,"bottle":{"holds":1000,"wait":600,"is_left_out":false,"spare":{"letter":0,"holds":1000}}}],
"postponed_until":0,"has_ended":true,"had_spill":false}},"rounds":[
{"earlier":[],"recipe":{"sources":[{"vessel":{"bottle":1},"runoff":3000000,"holds":1000},
{"vessel":{"bottle":2},"runoff":36000000,"holds":1750,"spare":{"letter":1,"holds":1000}},
{"vessel":{"bottle":3},"runoff":33000000,"holds":2000,"spare":{"letter":0,"holds":1000}}],
"pours":[125,1500,1375],"total":3000},"done":1,"recounts":[{"at":1,"levels":{"bottle":603,"spare":998}}]}]}}
