time,train,station,event,minutes
16:56,IC 204,Norhaven,departs,6
17:24,IC 204,Stowe,departs,8
17:30,RE 12,Alder Junction,arrives,5
17:40,IC 204,Alder Junction,arrives,9
17:56,IC 206,Norhaven,departs,6
