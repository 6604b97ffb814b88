order,advertiser,priority,plays,shows,countries,weeks,pacing
tea,Kettle & Co,1,300,,,2027-W01..2027-W03,even+50%
