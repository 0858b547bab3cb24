class,parent,rate,ceiling,priority,weight
link,,12500,12500,,
office,link,2000,12500,,3
voice,office,1000,1000,,
web,office,0,12500,0,
backup,office,0,3000,1,
guest,link,1500,9000,,1
