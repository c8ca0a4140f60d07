employer,employee,regular,bonus,group_life,mileage,social_security,futa
acme,ann,30000,,300,80,30300,7000
acme,bo,18000,,,,18000,7000
acme,cy,24000,,,,24000,7000
acme,dee,5000,,,,5000,5000
