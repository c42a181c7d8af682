{"chart_file":"oven.chart","chart":"select\n  when hot\n    step cool\n      run true\n  otherwise\n    step heat\n      run true\ncondition hot\n  run ./sensor\n"}
{"event":"started","time":"2027-01-07T12:00:00.000000Z","elapsed":0.0,"number":1,"lane":0,"kind":"condition","name":"hot","command":"./sensor","start":"2027-01-07T12:00:00.000000Z","sequence":1}
{"event":"paused","time":"2027-01-07T12:00:01.000000Z","elapsed":1.0,"sequence":2}
{"event":"resumed","time":"2027-01-07T12:00:02.000000Z","elapsed":2.0,"sequence":3}
{"event":"ended","time":"2027-01-07T12:00:03.000000Z","elapsed":3.0,"activation":{"number":1,"lane":0,"kind":"condition","name":"hot","command":"./sensor","start":"2027-01-07T12:00:00.000000Z"},"end":"2027-01-07T12:00:03.000000Z","duration":3.0,"outcome":"not_met","exit":{"code":137},"sequence":4}
{"event":"selected","time":"2027-01-07T12:00:03.000000Z","elapsed":3.0,"lane":0,"line":1,"branch":5,"sequence":5}
{"event":"started","time":"2027-01-07T12:00:03.000000Z","elapsed":3.0,"number":2,"lane":0,"kind":"step","name":"heat","command":"true","start":"2027-01-07T12:00:03.000000Z","sequence":6}
{"event":"ended","time":"2027-01-07T12:00:04.000000Z","elapsed":4.0,"activation":{"number":2,"lane":0,"kind":"step","name":"heat","command":"true","start":"2027-01-07T12:00:03.000000Z"},"end":"2027-01-07T12:00:04.000000Z","duration":1.0,"outcome":"succeeded","exit":{"code":0},"sequence":7}
{"event":"finished","time":"2027-01-07T12:00:04.000000Z","elapsed":4.0,"verdict":"completed","sequence":8}
