employer,employee,quarter,unit,voids,regular,bonus,group_life,mileage,social_security,futa
acme,ann,Q1,ohio,,15000,,150,80,15000,7000
acme,ann,Q2,ohio,,15000,,150,,15150,0
acme,bo,Q1,ohio,,9000,,,,9000,7000
acme,bo,Q2,texas,,9000,,,,9000,7000
acme,cy,Q3,ohio,,12000,2000,,,14000,7000
acme,cy,Q4,ohio,,12000,,,,12000,0
acme,cy,Q4,ohio,Q3,,-2000,,,-2000,0
acme,dee,Q4,ohio,,5000,,,,5012.34,5000
