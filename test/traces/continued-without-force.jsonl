{"chart_file":"db.chart","chart":"step build\n  run true\nstep migrate\n  run test -e ready\nstep verify\n  run test -e migrated\n","rules":"third"}
{"event":"started","time":"2027-01-07T13:56:37.180128Z","elapsed":0.000059,"sequence":1,"number":1,"lane":0,"kind":"step","name":"build","command":"true","start":"2027-01-07T13:56:37.180128Z"}
{"event":"ended","time":"2027-01-07T13:56:37.182438Z","elapsed":0.002368,"sequence":2,"activation":{"number":1,"lane":0,"kind":"step","name":"build","command":"true","start":"2027-01-07T13:56:37.180128Z"},"end":"2027-01-07T13:56:37.182438Z","duration":0.002309,"outcome":"succeeded","exit":{"code":0}}
{"event":"continued","time":"2027-01-07T13:57:12.738608Z","elapsed":0.002368,"sequence":3,"chart_file":"db.chart","chart":"step build\n  run true\nstep migrate\n  run test -e ready\nstep verify\n  run test -e migrated\n","is_chart_changed":false,"rules":"third","done":["migrate"],"redo":[],"force":false,"grace":5}
{"event":"started","time":"2027-01-07T13:57:12.739905Z","elapsed":0.002455,"sequence":4,"number":2,"lane":0,"kind":"step","name":"verify","command":"test -e migrated","start":"2027-01-07T13:57:12.739905Z"}
{"event":"ended","time":"2027-01-07T13:57:12.741718Z","elapsed":0.004268,"sequence":5,"activation":{"number":2,"lane":0,"kind":"step","name":"verify","command":"test -e migrated","start":"2027-01-07T13:57:12.739905Z"},"end":"2027-01-07T13:57:12.741718Z","duration":0.001813,"outcome":"failed","exit":{"code":1}}
{"event":"finished","time":"2027-01-07T13:57:12.741732Z","elapsed":0.004282,"sequence":6,"verdict":"failed","reason":"verify failed (exit code 1)"}
