{"chart_file":"c.chart","chart":"select\n  when hot\n    step cool\n      run true\n  otherwise\n    step heat\n      run true\ncondition hot\n  run exit 2\n","rules":"second"}
{"event":"started","time":"2027-01-07T12:00:00.000000Z","elapsed":0.0,"sequence":1,"number":1,"lane":0,"kind":"condition","name":"hot","command":"exit 2","start":"2027-01-07T12:00:00.000000Z"}
{"event":"ended","time":"2027-01-07T12:00:00.200000Z","elapsed":0.2,"sequence":2,"activation":{"number":1,"lane":0,"kind":"condition","name":"hot","command":"exit 2","start":"2027-01-07T12:00:00.000000Z"},"end":"2027-01-07T12:00:00.200000Z","duration":0.2,"outcome":"not_met","exit":{"code":2}}
{"event":"selected","time":"2027-01-07T12:00:00.200000Z","elapsed":0.2,"sequence":3,"lane":0,"line":1,"branch":5}
{"event":"started","time":"2027-01-07T12:00:00.200000Z","elapsed":0.2,"sequence":4,"number":2,"lane":0,"kind":"step","name":"heat","command":"true","start":"2027-01-07T12:00:00.200000Z"}
{"event":"ended","time":"2027-01-07T12:00:00.500000Z","elapsed":0.5,"sequence":5,"activation":{"number":2,"lane":0,"kind":"step","name":"heat","command":"true","start":"2027-01-07T12:00:00.200000Z"},"end":"2027-01-07T12:00:00.500000Z","duration":0.3,"outcome":"succeeded","exit":{"code":0}}
{"event":"finished","time":"2027-01-07T12:00:00.500000Z","elapsed":0.5,"sequence":6,"verdict":"completed"}
