tax,ceiling,prior_ceiling,regular,bonus,group_life,mileage
social_security,184500,176100,yes,yes,yes,no
futa,7000,,yes,yes,no,no
