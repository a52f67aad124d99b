round,table,name
1,1,Chen Wei
1,1,Elif Demir
1,1,Priya Nair
1,1,Sam Taylor
1,1,Tariq Aziz
1,2,Ben Carter
1,2,Dana Levy
1,2,Dev Patel
1,2,Luca Romano
1,2,Uma Singh
1,3,Emma Novak
1,3,Ian Murphy
1,3,Jo Baker
1,3,Lena Fischer
1,3,Omar Saleh
1,4,Bea Lindqvist
1,4,Farid Haidari
1,4,Maya Cohen
1,4,Nina Petrova
1,4,Zoë Jansen
1,5,Grace Mensah
1,5,Hana Sato
1,5,Inés Moreno
1,5,Kofi Boateng
1,5,Mei Tanaka
1,6,Ada Okafor
1,6,Carlos Ruiz
1,6,Jamal Wright
1,6,Rosa Ruiz
2,1,Chen Wei
2,1,Kofi Boateng
2,1,Lena Fischer
2,1,Luca Romano
2,1,Sam Taylor
2,2,Ben Carter
2,2,Elif Demir
2,2,Grace Mensah
2,2,Jo Baker
2,2,Mei Tanaka
2,3,Bea Lindqvist
2,3,Carlos Ruiz
2,3,Dev Patel
2,3,Ian Murphy
2,3,Rosa Ruiz
2,4,Ada Okafor
2,4,Farid Haidari
2,4,Jamal Wright
2,4,Nina Petrova
2,4,Priya Nair
2,5,Dana Levy
2,5,Hana Sato
2,5,Inés Moreno
2,5,Zoë Jansen
2,6,Emma Novak
2,6,Maya Cohen
2,6,Tariq Aziz
2,6,Victor Dubois
3,1,Bea Lindqvist
3,1,Carlos Ruiz
3,1,Jamal Wright
3,1,Rosa Ruiz
3,1,Victor Dubois
3,2,Ben Carter
3,2,Ian Murphy
3,2,Inés Moreno
3,2,Luca Romano
3,2,Priya Nair
3,3,Grace Mensah
3,3,Hana Sato
3,3,Jo Baker
3,3,Kofi Boateng
3,3,Maya Cohen
3,4,Dev Patel
3,4,Elif Demir
3,4,Emma Novak
3,4,Lena Fischer
3,4,Omar Saleh
3,5,Ada Okafor
3,5,Dana Levy
3,5,Farid Haidari
3,5,Nina Petrova
3,5,Uma Singh
3,6,Chen Wei
3,6,Mei Tanaka
3,6,Sam Taylor
3,6,Tariq Aziz
3,6,Zoë Jansen
