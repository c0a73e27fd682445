install_date,day,payers,cents,arpu
2027-01-04,D0,18,8982,8.98
2027-01-04,D7,9,12790,12.79
2027-01-05,D1,11,5988,7.49
