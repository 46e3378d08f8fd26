contract,title,territories,languages,media,start,end
H-1,Night Ferry,Europe,all,streaming,2027-01-01,2027-06-30
