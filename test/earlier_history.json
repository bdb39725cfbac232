{"crc32":"9510bec9","history":{"entries":[{"name":"hub.conf","submitted":"2027-01-07T16:54:22.312656Z","allowed_trials":3,"trials":[{"began":"2027-01-07T16:54:22.329934Z","outcome":"passed"}]},{"name":"hub.conf","submitted":"2027-01-07T16:54:31.331270Z","allowed_trials":3,"trials":[{"began":"2027-01-07T16:54:31.356021Z","fallback":1,"outcome":"passed"}]},{"name":"hub.conf","submitted":"2027-01-07T16:54:40.345174Z","allowed_trials":3,"trials":[{"began":"2027-01-07T16:54:40.393550Z","fallback":2,"outcome":"passed"}],"demotion":{"time":"2027-01-07T16:55:11.828069Z","failure":{"exited":3},"reserve":2}},{"name":"hub.conf","submitted":"2027-01-07T16:55:15.375928Z","allowed_trials":3,"trials":[{"began":"2027-01-07T16:55:15.846069Z","fallback":2,"outcome":"passed"}],"withdrawn":"2027-01-07T16:55:26.910742Z"},{"name":"hub.conf","submitted":"2027-01-07T16:55:24.397739Z","allowed_trials":3,"trials":[{"began":"2027-01-07T16:55:24.874744Z","fallback":4,"outcome":{"rejected":{"exited":3}},"judge":2}]}],"trusted":{"number":2,"settings":{"name":"hub.conf","contents":"Yg=="}},"reserves":[{"number":1,"settings":{"name":"hub.conf","contents":"YQ=="}}],"candidate":{"number":5,"settings":{"name":"hub.conf","contents":"ZQ=="}}}}