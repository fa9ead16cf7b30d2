date,name,offices,hours
2027-01-01,New Year's Day,all,closed
2027-07-05,Independence Day,all,closed
2027-07-05,Independence Day,office dispatch,00:00-24:00
2027-08-02 to 2027-08-06,repairs,topic streets,closed
2027-12-24,Christmas Eve,all,8am-12pm
2027-12-24,Christmas Eve,topic animals,usual
2027-12-24,Christmas Eve,office dispatch,12am-8am 12pm-12am
