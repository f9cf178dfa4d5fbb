name,target,ceiling,category,shipping,voucher
Keripik tempe,8000,15000,food,,
Kemeja batik,88000,125000,fashion,gratis-ongkir,
Kursi rotan,900000,1000000,furniture,gratis-ongkir,HEMAT10
Kopi Gayo 1 kg,140000,160000,food,gratis-ongkir,HEMAT10
