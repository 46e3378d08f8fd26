contract,buyer,type,title,territories,languages,media,start,end
G-1,Polder Play,exclusive,Night Ferry,Belgium,all,streaming,2027-07-01,2029-06-30
G-2,Alpen TV,nonexclusive,Night Ferry,DACH,German,television,2028-01-01,2028-12-31
G-3,Maple Screen,exclusive,Salt Orchard,Canada,French,television; streaming,2027-01-01,2031-12-31
