{"chart_file":"c.chart","chart":"parallel\n  branch\n    step a\n      run sleep 0.1\n  branch\n    step b\n      run sleep 0.2\n  branch\n    step c\n      run sleep 5\n      timeout 400ms\n  branch\n    wait until c succeeded\n"}
{"event":"split","time":"2027-01-07T09:38:00.508943Z","elapsed":0.000071,"lane":0,"line":1}
{"event":"started","time":"2027-01-07T09:38:00.508968Z","elapsed":0.000096,"number":1,"lane":1,"kind":"step","name":"a","command":"sleep 0.1","start":"2027-01-07T09:38:00.508968Z"}
{"event":"started","time":"2027-01-07T09:38:00.510272Z","elapsed":0.0014,"number":2,"lane":2,"kind":"step","name":"b","command":"sleep 0.2","start":"2027-01-07T09:38:00.510272Z"}
{"event":"started","time":"2027-01-07T09:38:00.511490Z","elapsed":0.002618,"number":3,"lane":3,"kind":"step","name":"c","command":"sleep 5","start":"2027-01-07T09:38:00.511490Z"}
{"event":"waiting","time":"2027-01-07T09:38:00.512633Z","elapsed":0.003761,"lane":4,"line":13,"round":1}
{"event":"ended","time":"2027-01-07T09:38:00.613530Z","elapsed":0.104658,"activation":{"number":1,"lane":1,"kind":"step","name":"a","command":"sleep 0.1","start":"2027-01-07T09:38:00.508968Z"},"end":"2027-01-07T09:38:00.613530Z","duration":0.104562,"outcome":"succeeded","exit":{"code":0}}
{"event":"arrived","time":"2027-01-07T09:38:00.613548Z","elapsed":0.104676,"lane":1,"line":2}
{"event":"ended","time":"2027-01-07T09:38:00.714045Z","elapsed":0.205173,"activation":{"number":2,"lane":2,"kind":"step","name":"b","command":"sleep 0.2","start":"2027-01-07T09:38:00.510272Z"},"end":"2027-01-07T09:38:00.714045Z","duration":0.203773,"outcome":"succeeded","exit":{"code":0}}
{"event":"arrived","time":"2027-01-07T09:38:00.714062Z","elapsed":0.205189,"lane":2,"line":5}
{"event":"timed_out","time":"2027-01-07T09:38:00.912491Z","elapsed":0.403619,"number":3,"lane":3,"kind":"step","name":"c","command":"sleep 5","start":"2027-01-07T09:38:00.511490Z"}
{"event":"stopping","time":"2027-01-07T09:38:00.912505Z","elapsed":0.403632,"number":3,"lane":3,"kind":"step","name":"c","command":"sleep 5","start":"2027-01-07T09:38:00.511490Z"}
{"event":"ended","time":"2027-01-07T09:38:00.913385Z","elapsed":0.404513,"activation":{"number":3,"lane":3,"kind":"step","name":"c","command":"sleep 5","start":"2027-01-07T09:38:00.511490Z"},"end":"2027-01-07T09:38:00.913385Z","duration":0.401895,"outcome":"timed_out","exit":{"signal":15}}
{"event":"finished","time":"2027-01-07T09:38:00.913391Z","elapsed":0.404519,"verdict":"failed","reason":"c timed out"}
