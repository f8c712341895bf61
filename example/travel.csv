home,Rowan House,General Ward 3,Coast Ward A,General Ward 7,Coast Ward B,District Team,Larch Unit,Children's Ward,General ICU
Centre,15,10,55,10,55,20,30,10,10
Northfield,25,30,70,30,70,15,20,30,30
Harbour,40,50,10,50,10,35,60,50,50
Hill Farms,45,60,,60,85,30,40,60,60
