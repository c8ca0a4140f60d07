tax,employer_rate,employee_rate
social_security,6.2,6.2
futa,0.60,0
