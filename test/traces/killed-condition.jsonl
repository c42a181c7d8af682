{"chart_file":"killedcond.chart","chart":"select\n  when hot\n    step cool\n      run true\n  otherwise\n    step heat\n      run true\ncondition hot\n  run ./sensor\n"}
{"event":"started","time":"2027-01-07T10:28:10.550755Z","elapsed":0.000039,"sequence":1,"number":1,"lane":0,"kind":"condition","name":"hot","command":"./sensor","start":"2027-01-07T10:28:10.550755Z"}
{"event":"ended","time":"2027-01-07T10:28:10.553287Z","elapsed":0.00257,"sequence":2,"activation":{"number":1,"lane":0,"kind":"condition","name":"hot","command":"./sensor","start":"2027-01-07T10:28:10.550755Z"},"end":"2027-01-07T10:28:10.553287Z","duration":0.002531,"outcome":"not_met","exit":{"code":137}}
{"event":"selected","time":"2027-01-07T10:28:10.553299Z","elapsed":0.002582,"sequence":3,"lane":0,"line":1,"branch":5}
{"event":"started","time":"2027-01-07T10:28:10.553304Z","elapsed":0.002587,"sequence":4,"number":2,"lane":0,"kind":"step","name":"heat","command":"true","start":"2027-01-07T10:28:10.553304Z"}
{"event":"ended","time":"2027-01-07T10:28:10.554385Z","elapsed":0.003668,"sequence":5,"activation":{"number":2,"lane":0,"kind":"step","name":"heat","command":"true","start":"2027-01-07T10:28:10.553304Z"},"end":"2027-01-07T10:28:10.554385Z","duration":0.001081,"outcome":"succeeded","exit":{"code":0}}
{"event":"finished","time":"2027-01-07T10:28:10.554390Z","elapsed":0.003673,"sequence":6,"verdict":"completed"}
