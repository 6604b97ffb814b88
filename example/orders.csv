order,advertiser,priority,plays,shows,countries,weeks
sleep,Drift Mattresses,1,60000,,,
tea,Kettle & Co,2,25000,,GB,
locks,Bolt Security,2,20000,Cold Cases,US;GB,2027-W02..2027-W03
rail,Northern Rail Pass,3,8000,,GB,2027-W03
