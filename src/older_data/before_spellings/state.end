
1591609270 23578 55 2 4668
