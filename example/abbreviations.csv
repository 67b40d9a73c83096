full,short
Village,Vill.
Post Office,P.O.
Upazila,Upz.
District,Dist.
Road,Rd.
ডাকঘর,ডাক
উপজেলা,উপ.
