show,episode,country,week,downloads
Morning Brief,211,US,2027-W01,200
Morning Brief,211,US,2027-W02,40
Morning Brief,211,US,2027-W03,200
