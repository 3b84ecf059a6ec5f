station,date
Alder Junction,2027-01-07
