{"reference":"H-1042","customer":"Okafor Groundworks","number":1,"first":"2026-06-01","last":"2026-06-14","status":"final","total":1980.00,"periods":[{"shift":"single","rate":180.00,"hours":31.0,"included_hours":40.0,"amount":900.00,"why":"5 days at 180.00, within the 40.0 h included","days":[{"date":"2026-06-01","machine":"EX-14","hours":7.0,"is_estimated":true,"is_charged":true,"charge":180.00,"why":"on hire"},{"date":"2026-06-02","machine":"EX-14","hours":0.0,"is_estimated":true,"waiver":"rain","is_charged":false,"charge":0.00,"why":"rain day"},{"date":"2026-06-03","machine":"EX-14","hours":7.0,"is_estimated":true,"is_charged":true,"charge":180.00,"why":"on hire"},{"date":"2026-06-04","machine":"EX-14","hours":3.5,"is_estimated":false,"waiver":"rain","is_charged":true,"charge":180.00,"why":"rain day, but EX-14 ran 3.5 h that day"},{"date":"2026-06-05","machine":"EX-14","hours":7.5,"is_estimated":false,"is_charged":true,"charge":180.00,"why":"on hire"},{"date":"2026-06-06","machine":"EX-14","hours":0.0,"is_estimated":true,"waiver":"weekend","is_charged":false,"charge":0.00,"why":"free weekend"},{"date":"2026-06-07","machine":"EX-14","hours":6.0,"is_estimated":true,"waiver":"weekend","is_charged":true,"charge":180.00,"why":"free weekend, but EX-14 ran 6.0 h from 2026-06-06 to 2026-06-07"}]},{"shift":"double","rate":270.00,"hours":42.0,"included_hours":32.0,"amount":1080.00,"why":"4 days at 270.00 for double shift, over the 32.0 h included (hours going by the breakdown report)","days":[{"date":"2026-06-08","machine":"EX-14","hours":10.0,"is_estimated":true,"is_charged":true,"charge":270.00,"why":"on hire"},{"date":"2026-06-09","machine":"EX-14","hours":0.0,"is_estimated":true,"waiver":"breakdown","is_charged":false,"charge":0.00,"why":"broken down"},{"date":"2026-06-10","machine":"EX-22","hours":10.7,"is_estimated":true,"is_charged":true,"charge":270.00,"why":"on hire; replaces EX-14"},{"date":"2026-06-11","machine":"EX-22","hours":10.7,"is_estimated":true,"is_charged":true,"charge":270.00,"why":"on hire"},{"date":"2026-06-12","machine":"EX-22","hours":10.6,"is_estimated":true,"is_charged":true,"charge":270.00,"why":"on hire"},{"date":"2026-06-13","machine":"EX-22","hours":0.0,"is_estimated":true,"waiver":"weekend","is_charged":false,"charge":0.00,"why":"free weekend"},{"date":"2026-06-14","machine":"EX-22","hours":0.0,"is_estimated":true,"waiver":"weekend","is_charged":false,"charge":0.00,"why":"free weekend"}]}]}
{"reference":"H-1042","customer":"Okafor Groundworks","number":2,"first":"2026-06-15","last":"2026-06-18","status":"final","total":360.00,"periods":[{"shift":"single","rate":180.00,"hours":13.0,"included_hours":16.0,"amount":360.00,"why":"2 days at 180.00, within the 16.0 h included","days":[{"date":"2026-06-15","machine":"EX-22","hours":6.5,"is_estimated":true,"is_charged":true,"charge":180.00,"why":"on hire"},{"date":"2026-06-16","machine":"EX-22","hours":6.5,"is_estimated":true,"is_charged":true,"charge":180.00,"why":"on hire"},{"date":"2026-06-17","machine":"EX-22","hours":0.0,"is_estimated":true,"waiver":"called_off","is_charged":false,"charge":0.00,"why":"called off hire"},{"date":"2026-06-18","machine":"EX-22","hours":0.0,"is_estimated":true,"waiver":"called_off","is_charged":false,"charge":0.00,"why":"called off hire"}]}]}
