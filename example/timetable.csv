train,station,platform,arrives,departs,hold_limit
IC 204,Norhaven,1,,16:50,
IC 204,Stowe,1,17:15,17:16,
IC 204,Alder Junction,1,17:35,17:37,
IC 204,Eastcliff,1,18:10,,
IC 206,Norhaven,1,,17:50,
IC 206,Stowe,1,18:15,18:16,
IC 206,Alder Junction,1,18:35,18:37,
IC 206,Eastcliff,1,19:10,,
RE 12,Brook,1,,17:05,
RE 12,Alder Junction,3,17:37,,
RE 7,Alder Junction,2,,17:41,5
RE 7,Fenby,1,18:00,18:01,
RE 7,Southport,1,18:30,,
RE 9,Alder Junction,2,,18:01,5
RE 9,Fenby,1,18:20,18:21,
RE 9,Southport,1,18:50,,
S 2,Fenby,2,,18:05,
S 2,Lakeside,1,18:25,,
S 4,Fenby,2,,18:35,
S 4,Lakeside,1,18:55,,
RB 31,Alder Junction,4,,17:42,6
RB 31,Millford,1,17:55,18:00,
RB 31,Kelby,1,18:19,,
RB 33,Alder Junction,4,,18:42,6
RB 33,Millford,1,18:55,19:00,
RB 33,Kelby,1,19:19,,
RB 58,Alder Junction,6,,17:44,5
RB 58,Dunmoor,1,18:10,18:11,
RB 58,Port Sill,1,18:40,,
