{"chart_file":"a.chart","chart":"condition approved\n  run false\nstep pump\n  run test -e tried || { touch tried; kill -9 $PPID; sleep 1; }\n  retry 1\nparallel\n  branch\n    step build\n      run sleep 0.2\n    step test\n      run true\n    step sign\n      run false\n  branch\n    wait until test succeeded and approved\n    step ship\n      run true\n","rules":"fourth"}
{"event":"started","time":"2027-01-07T16:09:49.630225Z","elapsed":0.000053,"sequence":1,"number":1,"lane":0,"kind":"step","name":"pump","command":"test -e tried || { touch tried; kill -9 $PPID; sleep 1; }","start":"2027-01-07T16:09:49.630225Z","attempt":{"number":1,"of":2}}
{"event":"ended","time":"2027-01-07T16:09:49.633496Z","elapsed":0.003325,"sequence":2,"activation":{"number":1,"lane":0,"kind":"step","name":"pump","command":"test -e tried || { touch tried; kill -9 $PPID; sleep 1; }","start":"2027-01-07T16:09:49.630225Z","attempt":{"number":1,"of":2}},"end":"2027-01-07T16:09:49.633496Z","duration":0.003272,"outcome":"failed","exit":{"signal":9}}
{"event":"started","time":"2027-01-07T16:09:49.633509Z","elapsed":0.003337,"sequence":3,"number":2,"lane":0,"kind":"step","name":"pump","command":"test -e tried || { touch tried; kill -9 $PPID; sleep 1; }","start":"2027-01-07T16:09:49.633509Z","attempt":{"number":2,"of":2}}
{"event":"ended","time":"2027-01-07T16:09:49.635033Z","elapsed":0.004862,"sequence":4,"activation":{"number":2,"lane":0,"kind":"step","name":"pump","command":"test -e tried || { touch tried; kill -9 $PPID; sleep 1; }","start":"2027-01-07T16:09:49.633509Z","attempt":{"number":2,"of":2}},"end":"2027-01-07T16:09:49.635033Z","duration":0.001525,"outcome":"succeeded","exit":{"code":0}}
{"event":"split","time":"2027-01-07T16:09:49.635046Z","elapsed":0.004874,"sequence":5,"lane":0,"line":6}
{"event":"started","time":"2027-01-07T16:09:49.635049Z","elapsed":0.004877,"sequence":6,"number":3,"lane":1,"kind":"step","name":"build","command":"sleep 0.2","start":"2027-01-07T16:09:49.635049Z"}
{"event":"waiting","time":"2027-01-07T16:09:49.635965Z","elapsed":0.005793,"sequence":7,"lane":2,"line":15,"round":1}
{"event":"ended","time":"2027-01-07T16:09:49.837918Z","elapsed":0.207746,"sequence":8,"activation":{"number":3,"lane":1,"kind":"step","name":"build","command":"sleep 0.2","start":"2027-01-07T16:09:49.635049Z"},"end":"2027-01-07T16:09:49.837918Z","duration":0.202869,"outcome":"succeeded","exit":{"code":0}}
{"event":"started","time":"2027-01-07T16:09:49.837934Z","elapsed":0.207762,"sequence":9,"number":4,"lane":1,"kind":"step","name":"test","command":"true","start":"2027-01-07T16:09:49.837934Z"}
{"event":"ended","time":"2027-01-07T16:09:49.840103Z","elapsed":0.209931,"sequence":10,"activation":{"number":4,"lane":1,"kind":"step","name":"test","command":"true","start":"2027-01-07T16:09:49.837934Z"},"end":"2027-01-07T16:09:49.840103Z","duration":0.002169,"outcome":"succeeded","exit":{"code":0}}
{"event":"started","time":"2027-01-07T16:09:49.840112Z","elapsed":0.20994,"sequence":11,"number":5,"lane":2,"kind":"condition","name":"approved","command":"false","start":"2027-01-07T16:09:49.840112Z"}
{"event":"started","time":"2027-01-07T16:09:49.841219Z","elapsed":0.211047,"sequence":12,"number":6,"lane":1,"kind":"step","name":"sign","command":"false","start":"2027-01-07T16:09:49.841219Z"}
{"event":"ended","time":"2027-01-07T16:09:49.842299Z","elapsed":0.212127,"sequence":13,"activation":{"number":5,"lane":2,"kind":"condition","name":"approved","command":"false","start":"2027-01-07T16:09:49.840112Z"},"end":"2027-01-07T16:09:49.842299Z","duration":0.002187,"outcome":"not_met","exit":{"code":1}}
{"event":"waiting","time":"2027-01-07T16:09:49.842306Z","elapsed":0.212134,"sequence":14,"lane":2,"line":15,"round":2}
{"event":"ended","time":"2027-01-07T16:09:49.843124Z","elapsed":0.212952,"sequence":15,"activation":{"number":6,"lane":1,"kind":"step","name":"sign","command":"false","start":"2027-01-07T16:09:49.841219Z"},"end":"2027-01-07T16:09:49.843124Z","duration":0.001905,"outcome":"failed","exit":{"code":1}}
{"event":"finished","time":"2027-01-07T16:09:49.843134Z","elapsed":0.212962,"sequence":16,"verdict":"failed","reason":"sign failed (exit code 1)"}
{"event":"continued","time":"2027-01-07T16:09:49.846610Z","elapsed":0.212962,"sequence":17,"chart_file":"b.chart","chart":"condition approved\n  run true\nstep pump\n  run test -e tried || { touch tried; kill -9 $PPID; sleep 1; }\n  retry 1\nparallel\n  branch\n    step build\n      run sleep 0.2\n    step test\n      run true\n    step sign\n      run true\n  branch\n    wait until test succeeded and approved\n    step ship\n      run true\n","is_chart_changed":true,"rules":"fourth","done":[],"redo":["build"],"force":false,"grace":5}
{"event":"started","time":"2027-01-07T16:09:49.847898Z","elapsed":0.213015,"sequence":18,"number":7,"lane":1,"kind":"step","name":"build","command":"sleep 0.2","start":"2027-01-07T16:09:49.847898Z"}
{"event":"started","time":"2027-01-07T16:09:49.848905Z","elapsed":0.214022,"sequence":19,"number":8,"lane":2,"kind":"condition","name":"approved","command":"true","start":"2027-01-07T16:09:49.848905Z"}
{"event":"ended","time":"2027-01-07T16:09:49.850571Z","elapsed":0.215688,"sequence":20,"activation":{"number":8,"lane":2,"kind":"condition","name":"approved","command":"true","start":"2027-01-07T16:09:49.848905Z"},"end":"2027-01-07T16:09:49.850571Z","duration":0.001666,"outcome":"met","exit":{"code":0}}
{"event":"selected","time":"2027-01-07T16:09:49.850577Z","elapsed":0.215694,"sequence":21,"lane":2,"line":15,"branch":15}
{"event":"started","time":"2027-01-07T16:09:49.850582Z","elapsed":0.215699,"sequence":22,"number":9,"lane":2,"kind":"step","name":"ship","command":"true","start":"2027-01-07T16:09:49.850582Z"}
{"event":"ended","time":"2027-01-07T16:09:49.852370Z","elapsed":0.217488,"sequence":23,"activation":{"number":9,"lane":2,"kind":"step","name":"ship","command":"true","start":"2027-01-07T16:09:49.850582Z"},"end":"2027-01-07T16:09:49.852370Z","duration":0.001789,"outcome":"succeeded","exit":{"code":0}}
{"event":"arrived","time":"2027-01-07T16:09:49.852379Z","elapsed":0.217496,"sequence":24,"lane":2,"line":14}
{"event":"ended","time":"2027-01-07T16:09:50.050999Z","elapsed":0.416116,"sequence":25,"activation":{"number":7,"lane":1,"kind":"step","name":"build","command":"sleep 0.2","start":"2027-01-07T16:09:49.847898Z"},"end":"2027-01-07T16:09:50.050999Z","duration":0.203101,"outcome":"succeeded","exit":{"code":0}}
{"event":"started","time":"2027-01-07T16:09:50.051015Z","elapsed":0.416132,"sequence":26,"number":10,"lane":1,"kind":"step","name":"test","command":"true","start":"2027-01-07T16:09:50.051015Z"}
{"event":"ended","time":"2027-01-07T16:09:50.053169Z","elapsed":0.418286,"sequence":27,"activation":{"number":10,"lane":1,"kind":"step","name":"test","command":"true","start":"2027-01-07T16:09:50.051015Z"},"end":"2027-01-07T16:09:50.053169Z","duration":0.002154,"outcome":"succeeded","exit":{"code":0}}
{"event":"started","time":"2027-01-07T16:09:50.053180Z","elapsed":0.418297,"sequence":28,"number":11,"lane":1,"kind":"step","name":"sign","command":"true","start":"2027-01-07T16:09:50.053180Z"}
{"event":"ended","time":"2027-01-07T16:09:50.054761Z","elapsed":0.419879,"sequence":29,"activation":{"number":11,"lane":1,"kind":"step","name":"sign","command":"true","start":"2027-01-07T16:09:50.053180Z"},"end":"2027-01-07T16:09:50.054761Z","duration":0.001582,"outcome":"succeeded","exit":{"code":0}}
{"event":"arrived","time":"2027-01-07T16:09:50.054770Z","elapsed":0.419887,"sequence":30,"lane":1,"line":7}
{"event":"converged","time":"2027-01-07T16:09:50.054772Z","elapsed":0.419889,"sequence":31,"lane":0,"line":6}
{"event":"finished","time":"2027-01-07T16:09:50.054781Z","elapsed":0.419898,"sequence":32,"verdict":"completed"}
