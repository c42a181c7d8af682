{"chart_file":"s.chart","chart":"wait until closed\nstep spin\n  run echo door is $(cat door)\ncondition closed\n  run v=$(cat door); sleep 2; [ $v = 1 ]\n"}
{"event":"started","time":"2027-01-07T10:30:08.784645Z","elapsed":0.000044,"sequence":1,"number":1,"lane":0,"kind":"condition","name":"closed","command":"v=$(cat door); sleep 2; [ $v = 1 ]","start":"2027-01-07T10:30:08.784645Z"}
{"event":"paused","time":"2027-01-07T10:30:09.083789Z","elapsed":0.299188,"sequence":2}
{"event":"resumed","time":"2027-01-07T10:30:09.688072Z","elapsed":0.903471,"sequence":3}
{"event":"ended","time":"2027-01-07T10:30:10.789Z","elapsed":2.004399,"sequence":4,"activation":{"number":1,"lane":0,"kind":"condition","name":"closed","command":"v=$(cat door); sleep 2; [ $v = 1 ]","start":"2027-01-07T10:30:08.784645Z"},"end":"2027-01-07T10:30:10.789Z","duration":2.004355,"outcome":"met","exit":{"code":0}}
{"event":"selected","time":"2027-01-07T10:30:10.789025Z","elapsed":2.004424,"sequence":5,"lane":0,"line":1,"branch":1}
{"event":"started","time":"2027-01-07T10:30:10.789035Z","elapsed":2.004434,"sequence":6,"number":2,"lane":0,"kind":"step","name":"spin","command":"echo door is $(cat door)","start":"2027-01-07T10:30:10.789035Z"}
{"event":"ended","time":"2027-01-07T10:30:10.792392Z","elapsed":2.007791,"sequence":7,"activation":{"number":2,"lane":0,"kind":"step","name":"spin","command":"echo door is $(cat door)","start":"2027-01-07T10:30:10.789035Z"},"end":"2027-01-07T10:30:10.792392Z","duration":0.003357,"outcome":"succeeded","exit":{"code":0}}
{"event":"finished","time":"2027-01-07T10:30:10.792407Z","elapsed":2.007806,"sequence":8,"verdict":"completed"}
