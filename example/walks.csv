station,from,to,minutes
Alder Junction,1,2,2
Alder Junction,1,4,4
Alder Junction,1,6,6
Alder Junction,3,4,2
Alder Junction,*,*,5
Fenby,1,2,3
