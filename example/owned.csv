contract,title,territories,languages,media,start,end
A-1,Night Ferry,Europe,all,all,2027-01-01,2033-12-31
A-2,Salt Orchard,all except France,French,television; streaming,2026-06-01,perpetual
