show,episode,breaks
Morning Brief,211,2
Morning Brief,212,1
Cold Cases,40,3
