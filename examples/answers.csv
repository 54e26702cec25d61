name,version,code,1
Ann,1,5FA09E,C
Bo,2,D86DA5,A
Cy,1,5FA09E,A
