show,episode,country,week,downloads
Morning Brief,211,US,2027-W02,20000
Morning Brief,211,GB,2027-W02,5000
Morning Brief,211,US,2027-W03,2000
Morning Brief,212,US,2027-W03,21000
Morning Brief,212,GB,2027-W03,6000
Cold Cases,40,US,2027-W02,10000
Cold Cases,40,GB,2027-W02,4000
