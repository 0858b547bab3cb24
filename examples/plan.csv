class,parent,rate,ceiling,queue
link,,12500,12500,
office,link,5000,6000,
voice,office,1000,1000,10
web,office,4000,6000,10
backup,office,0,3000,20
guest,link,1500,9000,4
