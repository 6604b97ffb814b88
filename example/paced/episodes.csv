show,episode,breaks
Morning Brief,211,1
