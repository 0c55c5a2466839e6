district,village,visit,reason,right_district,right_village,checked_by
Multan,Alipur,mango-03,"30.0050000, 71.7199000 (within 15 m) may be on either side of the border of Multan and Vehari",Vehari,Basti Nau,Asma
